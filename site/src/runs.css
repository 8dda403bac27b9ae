b {
  color: var(--gold);
}
