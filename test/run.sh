#!/bin/sh
# Runs the built host with real processes and signals.
set -eu
. "$(dirname "$0")/helpers.sh"

set_up_demo '{"ping": 0.2, "pong": 3, "wipe": 2}'

# LH never wipes, ignores SIGTERM, and keeps a helper outside its process group.
cat > launch <<'LAUNCH'
#!/bin/sh
echo $$ > "$1.pid"
[ "$1" = LH ] || exec "$DEMO/airline" "$1"
trap '' TERM
setsid sh -c 'echo $$ > helper.pid; exec sleep 120' < /dev/null > /dev/null &
echo ready
while read -r order _; do
  if [ "$order" = ping ]; then echo pong; fi
done
LAUNCH
chmod +x launch

has_restarted() { [ -s "$1.pid" ] && [ "$(cat "$1.pid")" != "$2" ]; }

echo "The board's airlines are loaded, and a passenger gets a bag tag."
start_host ./launch
await published '"British Airways","status":"ready"'
send 'up tag_printer' 'choose BA' 'scan DOE/JO'
await published '{"event":"ended","session":1,"reason":"finished"}'
published '"printer":"tag_printer","document":"BA tag for DOE/JO"' || fail "no tag was printed"
send 'printed 1' 'taken 1'
if logged DOE; then fail "the log has a passenger's data"; fi

echo "A program that won't wipe is dead, with its helper, before the next session."
send 'choose LH'
await published '"began","session":2'
await test -s helper.pid
hoarder=$(cat LH.pid) helper=$(cat helper.pid)
send cancel 'choose BA'
await published '"began","session":3'
is_dead "$hoarder" && is_dead "$helper" || fail "the last session's processes are alive"

echo "A frozen program loses its session, and is restarted."
frozen=$(cat BA.pid)
kill -STOP "$frozen"
await published '"session":3,"reason":"program_failed"'
await has_restarted BA "$frozen"
is_dead "$frozen" || fail "the frozen program is alive"

echo "A program that crashes only counts as dead once its helper is."
send 'choose LH'
await published '"began","session":4'
await has_restarted helper "$helper"
helper=$(cat helper.pid)
kill -KILL "$(cat LH.pid)"
await published '"session":4,"reason":"program_failed"'
is_dead "$helper" || fail "the session was forgotten while its helper was alive"

echo "No program outlives the host, however it ends."
stop_host
for file in *.pid; do is_dead "$(cat "$file")" || fail "$file outlived the host"; done
for signal in TERM KILL; do
  rm ./*.pid
  start_host ./launch
  await test -s helper.pid -a -s BA.pid
  kill -"$signal" "$host"
  if wait "$host"; then fail "the host didn't end by SIG$signal"; fi
  for file in *.pid; do await is_dead "$(cat "$file")"; done
done

echo "A routine restart sends SIGTERM first, even when a ping is due at the same moment."
cat > polite <<'LAUNCH'
#!/bin/sh
trap 'echo "$1 got SIGTERM" >&2; exit' TERM
echo ready
while read -r _; do echo pong; done
LAUNCH
chmod +x polite
set_up_demo '{"gap": 0.1, "ping": 0.1, "routine_restart": 0.6}'
start_host ./polite
await logged "BA got SIGTERM"
stop_host

echo "A launcher that's missing makes its airlines unavailable."
start_host ./missing
await published '"British Airways","status":"unavailable"'
stop_host

echo "A launcher's path is taken as it is."
cp polite './v=2 $(false)'
start_host './v=2 $(false)'
await published '"British Airways","status":"ready"'
stop_host
