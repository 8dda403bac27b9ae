/* It keeps within the --panel-height that app.css gives it, by letting the journal scroll. */
.morning {
  display: flex;
  flex-direction: column;
  gap: 1.1rem;
  max-height: max(21rem, var(--panel-height));
  animation: dawn 1.2s ease-out;
}

h2 {
  margin: 0;
  font: italic 400 2.3rem / 1.1 var(--font-heading);
  text-align: center;
}

.morning :global(.runs) {
  margin: 0;
  text-align: center;
}

ul,
ol {
  margin: 0;
  padding: 0;
  list-style: none;
}

li {
  margin: 0;
}

.awards {
  display: grid;
  grid-template-columns: 1fr auto 1fr;
  color: var(--soft);
  text-align: center;
}

.star {
  display: block;
  opacity: 0.4;
}

.star :global(svg) {
  width: 2.4rem;
  height: 2.4rem;
  margin: auto;
  stroke-width: 1.2;
}

.earned .star {
  color: var(--gold);
  opacity: 1;
  animation: pop 0.5s 0.6s backwards cubic-bezier(0.3, 1.8, 0.5, 1);
}

.earned:nth-child(2) .star { animation-delay: 0.85s; }
.earned:nth-child(3) .star { animation-delay: 1.1s; }

.earned .star :global(svg) {
  fill: currentColor;
}

.journal {
  padding: 1rem 1.5rem 0;
  overflow-y: auto;
  border-radius: 0.8rem;
  color: var(--ink);
  background: var(--tile);
}

/* This sign sticks to the journal's foot. The list's own foot covers it once that's in sight. */
.more {
  position: sticky;
  bottom: 0;
  margin: -1.5rem -1.5rem 0;
  color: #fff;
  background: #5a4a9a;
  font-size: 0.8rem;
  line-height: 1.5rem;
  text-align: center;
}

.more::before {
  content: "Scroll for more ↓";
}

.journal ol::after {
  content: "";
  display: block;
  position: relative;
  z-index: 1;
  height: 1.5rem;
  margin-inline: -1.5rem;
  background: var(--tile);
}

h3,
.word {
  margin: 0;
  font: 700 1.15rem / 1.6 var(--font-heading);
  letter-spacing: 0.16em;
}

h3 {
  font-size: 1.6rem;
}

.journal li {
  padding-left: calc((var(--depth) - 1) * 1.8rem);
}

.journal li::before {
  content: "↳" / "";
  margin-right: 0.6rem;
  opacity: 0.5;
}

mark {
  margin-right: 0.16em;
  padding: 0 0.05em 0 0.2em;
  border-radius: 0.25rem;
  color: inherit;
  background: var(--gold);
}

small {
  margin-left: 0.6rem;
  color: #5a4a9a;
  font-style: italic;
}

@media (max-width: 40rem), (max-height: 42rem) {
  .morning {
    gap: 0.55rem;
  }

  h2 {
    font-size: 1.7rem;
  }

  .star :global(svg) {
    width: 1.8rem;
    height: 1.8rem;
  }

  .journal {
    padding-top: 0.5rem;
  }
}

@keyframes dawn {
  from { opacity: 0; }
}

@keyframes pop {
  from { transform: scale(0); }
}
