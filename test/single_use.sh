#!/bin/sh
# Runs a queue of passengers through single-use programs, with real processes.
set -eu
. "$(dirname "$0")/helpers.sh"

cat > kiosk.json <<'CONFIG'
{"memory_mb": 200, "airlines": [
  {"code": "BA", "name": "British", "memory_mb": 100, "services": ["bag_tags"], "single_use": true},
  {"code": "LH", "name": "Lufthansa", "memory_mb": 100, "services": ["check_in"], "single_use": true}
]}
CONFIG
echo '[]' > board.json
filler 1048000 > tag

# BA prints a very large tag, and exits right behind its `done`. LH says that it has wiped, ignores
# SIGTERM, and keeps a helper outside its process group.
cat > launch <<'LAUNCH'
#!/bin/sh
echo ready
while read -r order session _; do
  echo "$order $$" >> orders
  case "$1 $order" in
    *ping) echo pong ;;
    'BA begin')
      printf 'print %s tag_printer %s\ndone %s\n' "$session" "$(cat tag)" "$session"
      exit 3
      ;;
    'LH begin')
      trap '' TERM
      setsid sleep 120 < /dev/null > /dev/null &
      echo $$ $! > "$session.pids"
      printf 'done %s\nwiped %s\n' "$session" "$session"
      ;;
  esac
done
LAUNCH
chmod +x launch

echo "An exit right behind \`done\` doesn't hold up the queue."
start_host ./launch
send 'up tag_printer'
for session in $(seq 10); do
  send 'choose BA'
  await published "\"session\":$session,\"reason\":\"finished\""
done
[ "$(grep '"event":"print"' out | tr -cd x | wc -c)" = 10480000 ] || fail "the tags aren't whole"

echo "A used program is dead, with its helper, before the next session."
send 'choose LH'
await published '"session":11,"reason":"finished"'
send 'choose LH'
await published '"session":12,"reason":"finished"'
for pid in $(cat 11.pids); do is_dead "$pid" || fail "the last session's processes are alive"; done
stop_host

logged "LH: stopping, since it's single use" || fail "the log doesn't say why LH was stopped"
[ "$(grep begin orders | sort -u | wc -l)" = 12 ] || fail "a process had two sessions"
if grep -q wipe orders; then fail "a program was told to wipe"; fi
if sed '1,/"began"/d' out | grep -q unavailable; then fail "an airline rested"; fi
