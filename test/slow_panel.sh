#!/bin/sh
# Runs the built host with a panel that's slow to read, though not for long enough to be lost.
set -eu
. "$(dirname "$0")/helpers.sh"

# In its first session, the program says what's in ./last_words after a pause of this many seconds.
cat > launch <<'LAUNCH'
#!/bin/sh
echo ready
while read -r order session _; do
  case $order in
    ping) echo pong ;;
    begin) if [ "$session" = 1 ]; then sleep "$PAUSE"; cat last_words; fi ;;
    wipe) sleep 0.5; echo "wiped $session" ;;
  esac
done
LAUNCH
chmod +x launch

# This tag fills the pipe to the panel, even if the runtime enlarges it to 1 MiB.
tag="print 1 tag_printer $(filler 1048500)"

# Starts a session with these `seconds`. The panel reads nothing for the first four seconds.
start_slow_session() {
  set_up_ba bag_tags "\"seconds\": $1"
  new_pipe screen
  { sleep 4; cat > out; } < screen &
  start_host ./launch screen
  send 'up tag_printer' 'choose BA'
}

echo "A program isn't blamed for the time that the panel takes."
printf '%s\n' "$tag" 'done 1' > last_words
export PAUSE=0
start_slow_session '{"wipe": 3}'
await published '"session":1,"reason":"finished"'
send 'choose BA'
await logged "session 2 began"
if logged "didn't confirm a wipe"; then fail "a program that wipes promptly was stopped"; fi
stop_host
wait

echo "Nor is a passenger, who answers the warning meanwhile."
printf '%s\n' "$tag" > last_words
export PAUSE=1
start_slow_session '{"idle": 0.2, "warning": 3, "board_poll": 0.5}'
await logged "session 1 began"
sleep 1.5
send 'up scanner' continue
await published '{"event":"resumed","session":1}'
stop_host
wait

echo "A warning that waits behind a tag has its full time afterward."
start_slow_session '{"idle": 2.5, "warning": 3}'
await published '"warning"'
sleep 1.8
send continue
await published '{"event":"resumed","session":1}'
stop_host
wait

echo "A program whose pong is behind its print jobs isn't called frozen."
printf '%s\n' "$tag" "$tag" 'done 1' > last_words
start_slow_session '{"ping": 0.7, "pong": 3}'
await published '"ended"'
published '"reason":"finished"' || fail "a sound program lost its session"
stop_host
wait
