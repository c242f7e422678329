#!/bin/sh
# Runs the built host with a log whose reader has stopped, and a program that fills it.
set -eu
. "$(dirname "$0")/helpers.sh"
DEMO=$(cd "$(dirname "$0")/../demo" && pwd)
export DEMO

sed 's/"seconds": .*/"seconds": {"idle": 1, "warning": 1}/' "$DEMO/kiosk.json" > kiosk.json
"$DEMO/departures" > board.json

cat > launch <<'LAUNCH'
#!/bin/sh
if [ "$1" = LH ]; then yes chatter >&2 & fi
exec "$DEMO/airline" "$1"
LAUNCH
chmod +x launch

offers_tags() { grep '"event":"menu"' out | tail -n 1 | grep -q bag_tags; }
offers_no_tags() { ! offers_tags; }

mkfifo panel unread
: > out
: > log
exec 4<> unread
timeout -s KILL 50 "$PROGRAM" --config kiosk.json --board board.json --launcher ./launch \
  < panel > out 2> unread &
host=$!
exec 3> panel
await published '"Lufthansa","status":"ready"'
sleep 0.5

echo "An abandoned session is ended, and a failed printer leaves the menu."
send 'up tag_printer' 'choose BA' nonsense
await published '"session":1,"reason":"abandoned"'
offers_tags || fail "bag tags weren't offered"
send 'down tag_printer'
await offers_no_tags

echo "The host still ends with its input."
stop_host

echo "A log that's read again has the lines that were kept, and says that there's a hole."
rm unread
mkfifo unread
: > out
{ await published waiting; cat > log; } < unread &
"$PROGRAM" --config kiosk.json --board board.json --launcher "$DEMO/airline" < panel > out 2> unread &
host=$!
exec 3> panel
await published '"British Airways","status":"ready"'
yes nonsense | head -n 200000 >&3
send 'choose QF'
await logged "some lines may be missing"
await published began
send cancel
stop_host
wait
logged "BA: starting" && logged "session 1 ended" || fail "the log has lost its start or its end"
