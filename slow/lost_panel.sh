#!/bin/sh
# Runs the built host with a panel that never reads, which takes over a minute. After `stet build`,
# run it from an empty folder, with the program's whole path in PROGRAM.
set -eu
. "$(dirname "$0")/../test/helpers.sh"

echo '[]' > board.json
echo '{"memory_mb": 1, "airlines":
  [{"code": "BA", "name": "British", "memory_mb": 1, "services": ["bag_tags"]}]}' > kiosk.json

cat > launch <<'LAUNCH'
#!/bin/sh
echo ready
grep -q begin
exec yes 'print 1 tag_printer another'
LAUNCH
chmod +x launch

echo "A panel that stops reading ends the host, after a minute."
mkfifo panel unread
: > out
exec 4<> unread
"$PROGRAM" --config kiosk.json --board board.json --launcher ./launch < panel > unread 2> log &
host=$!
exec 3> panel
send 'up tag_printer' 'choose BA'
sleep 59
if is_dead "$host"; then fail "the host gave up early"; fi
await logged "can't write to the panel"
code=0
wait "$host" || code=$?
[ "$code" = 1 ] || fail "the host exited with $code"
