#!/bin/sh
# Runs the built host with a log whose reader has stopped, and a program that fills it.
set -eu
. "$(dirname "$0")/helpers.sh"

set_up_demo '{"idle": 1, "warning": 1}'

cat > launch <<'LAUNCH'
#!/bin/sh
if [ "$1" = LH ]; then yes chatter >&2 & fi
exec "$DEMO/airline" "$1"
LAUNCH
chmod +x launch

# A host that's blocked on its log would never end by itself.
trap 'is_dead "$host" || kill -KILL "$host"' EXIT

new_pipe unread
exec 4<> unread
start_host ./launch out unread
await published '"Lufthansa","status":"ready"'
sleep 0.5

echo "An abandoned session is ended, and a failed printer leaves the menu."
send 'up tag_printer' 'choose BA' nonsense
await published '"session":1,"reason":"abandoned"'
offers_tags || fail "bag tags weren't offered"
send 'down tag_printer'
await offers_no_tags

echo "The host still ends with its input."
stop_host_within 30

echo "A log that's read again has the lines that were kept, and says that there's a hole."
new_pipe unread
{ await published waiting; cat > log; } < unread &
start_host "$DEMO/airline" out unread
await published '"British Airways","status":"ready"'
yes nonsense | head -n 200000 >&3
send 'choose QF'
await logged "some lines may be missing"
await published began
send cancel
stop_host
wait
logged "BA: starting" && logged "session 1 ended" || fail "the log has lost its start or its end"
