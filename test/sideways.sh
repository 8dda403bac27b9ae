#!/bin/sh
# Every style sheet has to mean the same screens by "a phone on its side", or some screen would get
# half of that layout.
queries=$(grep -o '@media[^{]*landscape[^{]*' "$SITE/index.html" | sort -u)
if [ -z "$queries" ] || [ "$(echo "$queries" | wc -l)" -ne 1 ]; then
  echo "There should be just one query for a phone on its side, but these were found:" >&2
  echo "$queries" >&2
  exit 1
fi
