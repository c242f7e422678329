#!/bin/sh
# Runs the built host with large print jobs, and a panel that reads nothing for ten seconds.
set -eu
. "$(dirname "$0")/helpers.sh"

set_up_ba boarding_pass

padding=$(filler 599998)
for number in $(seq -w 20); do echo "$number$padding"; done > passes

# The program prints all the passes as its session begins, and one more when it's asked.
cat > launch <<'LAUNCH'
#!/bin/sh
echo $$ > BA.pid
echo ready
tee heard | stdbuf -oL cut -c 1-20 | while read -r order; do
  case $order in
    ping) echo pong ;;
    begin*) sed 's/^/print 1 pass_printer /' passes ;;
    'scan 1 more') echo 'print 1 pass_printer one more' ;;
  esac
done
LAUNCH
chmod +x launch

answers() { grep -E '^(accepted|refused) 1 pass_printer$' heard | cut -c 1 | tr -d '\n'; }
has_answers() { [ "$(answers | wc -c)" = "$1" ]; }
has_scans() { [ "$(grep '^scan 1 ' heard | wc -c)" = 1200016 ]; }

# Begins a session that prints. The panel reads nothing until ./reading exists.
start_printing() {
  rm -f reading
  : > heard
  new_pipe screen
  { await test -e reading; cat > out; } < screen &
  start_host ./launch screen
  send 'up pass_printer' 'choose BA'
  await has_answers 20
  answers | grep -qE '^a{7,}r+$' || fail "the answers were $(answers)"
  accepted=$(answers | tr -cd a | wc -c)
}

expect_accepted_passes() {
  grep '"event":"print"' out | grep -v 'one more' | cut -d '"' -f 14 > printed
  head -n "$accepted" passes | cmp - printed || fail "the panel didn't get just the accepted passes"
}

echo "The host carries on while its output waits, and refuses the jobs that it has no room for."
started=$(date +%s)
start_printing
send "scan 01$padding" "scan 02$padding"
await has_scans
while [ $(($(date +%s) - started)) -le 10 ]; do sleep 0.2; done
touch reading
await published "\"document\":\"$(printf %02d "$accepted")"
send 'scan more'
await published '"document":"one more"'
await has_answers 21
answers | grep -q 'a$' || fail "the last pass wasn't accepted"
stop_host
wait
expect_accepted_passes

echo "When its input ends, the host stops the programs at once, and waits for the panel to read."
start_printing
end_input
await is_dead "$(cat BA.pid)"
sleep 3
touch reading
stop_host
wait
expect_accepted_passes
