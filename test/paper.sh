#!/bin/sh
# Runs the built host with watched printers, the most jobs of the largest size, and a real signal.
set -eu
. "$(dirname "$0")/helpers.sh"

set_up_ba bag_tags '"watched_printers": ["tag_printer"], "seconds": {"collect": 1, "retract": 1}'

{ filler 1048500; echo; } > tag

cat > launch <<'LAUNCH'
#!/bin/sh
echo ready
while read -r order session rest; do
  case "$order $rest" in
    ping*) echo pong ;;
    'scan bag') printf 'print %s tag_printer ' "$session"; cat tag ;;
    refused*) echo "done $session" ;;
    wipe*) echo "wiped $session" ;;
    paper*) echo "$session $rest" >> heard ;;
  esac
done
LAUNCH
chmod +x launch

jobs_in() { sed -n "s/^{\"event\":\"$1\",\"job\":\([0-9]*\),\"printer\":\"tag_printer\"}$/\1/p" out; }

echo "Twenty tags are accepted, and those that are left are retracted and then stuck."
start_host ./launch
send 'up tag_printer' 'choose BA'
await published '"began","session":1'
for job in $(seq 20); do
  send 'scan bag'
  await published "\"job\":$job}"
done
send 'printed 1' 'scan bag'
await published '"session":1,"reason":"finished"'
await published '"stuck","job":20'
[ "$(jobs_in stuck)" = "$(seq 20)" ] || fail "the jobs weren't stuck once each, in order"
if logged xxx; then fail "the log has a document"; fi

echo "Service returns once they're gone, and a signal retracts the next passenger's tag."
for job in $(seq 20); do send "retracted $job"; done
send 'choose BA' 'scan bag'
await published '"job":21}'
kill -TERM "$host"
if wait "$host"; then fail "the host didn't end by SIGTERM"; fi
[ "$(jobs_in retract)" = "$(seq 21)" ] || fail "the jobs weren't retracted once each, in order"
[ "$(cat heard)" = '1 1 printed' ] || fail "the program heard: $(cat heard)"
