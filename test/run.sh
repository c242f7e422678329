#!/bin/sh
# Tests the built program, $PROGRAM. It runs in an empty folder.
set -eu

echo '{"memory_mb": 1, "airlines": []}' > kiosk.json
"$PROGRAM" --config kiosk.json --board board.json --launcher true < /dev/null > out
echo '{"event":"menu","airlines":[]}' | diff - out
"$PROGRAM" --help | grep -q usage
