#!/bin/sh
# Prints a board on which BA and LH are open for check-in, and QF isn't yet.
set -eu

after() { date -u -d "+$1 hours" +%Y-%m-%dT%H:%M:%SZ; }

cat <<BOARD
[
  {"airline": "BA", "departs": "$(after 1)"},
  {"airline": "LH", "departs": "$(after 2)"},
  {"airline": "QF", "departs": "$(after 9)"}
]
BOARD
