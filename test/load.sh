#!/bin/sh
# Runs the built host with a very large airport, the longest lines, and neighbors that misbehave.
set -eu
. "$(dirname "$0")/helpers.sh"

airlines=$(seq 300 | sed 's/.*/{"code":"A&","name":"Air &","memory_mb":100,"services":["bag_tags"]}/' | paste -sd,)
echo "{\"memory_mb\": 800, \"airlines\": [$airlines]}" > kiosk.json
departs=$(date -u -d '+2 hours' +%Y-%m-%dT%H:%M:%SZ)
seq 0 29999 | awk -v departs="$departs" '
  { printf "%s{\"airline\":\"A%d\",\"departs\":\"%s\"}", (NR == 1 ? "[" : ","), $1 % 300 + 1, departs }
  END { print "]" }' > board.json

# A2 writes one endless line, A3 asks to print without ever reading, and A4 prints without end.
cat > launch <<'LAUNCH'
#!/bin/sh
case $1 in
  A2) exec cat /dev/zero ;;
  A3) echo ready; exec yes 'print 1 tag_printer stolen' ;;
  A4) echo ready; grep -q begin; exec yes 'print 1 tag_printer another' ;;
  *) exec "$DEMO/airline" "$1" ;;
esac
LAUNCH
chmod +x launch

echo "A passenger is served while other programs flood the host."
start_host ./launch
send 'up tag_printer' 'choose A300'
await published '"began","session":1'
send "scan $(filler 1048576)"
await logged "panel: ignoring a line"
send "scan $(filler 1048000)"
await published '"session":1,"reason":"finished"'
[ "$(grep '"event":"print"' out | tr -cd x | wc -c)" = 1048000 ] || fail "the tag isn't whole"
await logged "A3: stopping, since it's frozen"
stop_host
if published stolen; then fail "another airline printed"; fi
[ "$(wc -l < log)" -lt 200 ] || fail "the log was flooded"
