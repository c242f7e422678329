#!/bin/sh
# Runs the built host while opening its launcher hangs, as it would on a stalled network share.
set -eu
. "$(dirname "$0")/helpers.sh"

cat > kiosk.json <<'CONFIG'
{"memory_mb": 300, "seconds": {"start": 5, "board_poll": 0.2}, "airlines": [
  {"code": "BA", "name": "British", "memory_mb": 100, "services": ["check_in", "bag_tags"]},
  {"code": "LH", "name": "Lufthansa", "memory_mb": 100, "services": ["check_in", "bag_tags"]},
  {"code": "QF", "name": "Qantas", "memory_mb": 100, "services": ["check_in", "bag_tags"]}
]}
CONFIG

cat > launch <<'LAUNCH'
#!/bin/sh
echo "$1" >> launched
exec "$DEMO/airline" "$1"
LAUNCH
chmod +x launch

post_board() {
  departs=$(date -u -d '+2 hours' +%Y-%m-%dT%H:%M:%SZ)
  echo "[$(printf "{\"airline\":\"%s\",\"departs\":\"$departs\"}\n" "$@" | paste -sd,)]" > board.json
}

# Opening a file waits for whoever holds a write lease on it.
stall_launcher() {
  rm -f lease
  python3 -c '
import fcntl, os, signal, time
signal.signal(signal.SIGIO, signal.SIG_IGN)
fcntl.fcntl(os.open("launch", os.O_RDONLY), fcntl.F_SETLEASE, fcntl.F_WRLCK)
open("lease", "w").close()
time.sleep(40)' 3>&- &
  holder=$!
  await test -e lease
}

mend_launcher() { kill "$holder"; }
trap mend_launcher EXIT

echo "The menu and the sessions carry on while a start hangs."
post_board BA LH
start_host ./launch
await published '"Lufthansa","status":"ready"'
send 'up tag_printer' 'choose BA'
await published '"began","session":1'
stall_launcher
post_board BA LH QF
sleep 1
send 'down tag_printer' cancel 'choose LH'
within 2 published '"began","session":2,"airline":"LH"'
within 1 offers_no_tags
published '"session":1,"reason":"canceled"' || fail "the session wasn't canceled"
logged 'QF: starting' || fail "QF wasn't started"
if logged 'BA: stopping'; then fail "BA's wipe wasn't heard"; fi

echo "The start is given up on in time, and only the next one ever runs."
within 7 published '"Qantas","status":"unavailable"'
mend_launcher
await published '"Qantas","status":"ready"'
[ "$(grep -c QF launched)" = 1 ] || fail "a start that was given up on ran anyway"
stop_host

echo "The host can end while its starts hang."
stall_launcher
start_host ./launch
within 5 logged 'QF: starting'
stop_host_within 5
