#!/bin/sh
# Runs real programs that exit while a helper still has their last lines.
set -eu
. "$(dirname "$0")/helpers.sh"

cat > kiosk.json <<'CONFIG'
{"memory_mb": 200, "airlines": [
  {"code": "BA", "name": "British", "memory_mb": 100, "services": ["bag_tags"], "single_use": true},
  {"code": "LH", "name": "Lufthansa", "memory_mb": 100, "services": ["bag_tags"]}
]}
CONFIG
echo '[]' > board.json

echo 'while read -r line; do sleep 0.2; echo "$line"; done' > filter

# A program runs ./setup as it loads, and ./ending once it has printed a tag.
cat > launch <<'LAUNCH'
#!/bin/bash
. ./setup
echo ready
while read -r order session _; do
  case $order in
    ping) echo pong ;;
    begin)
      echo "print $session tag_printer x"
      . ./ending
      ;;
  esac
done
LAUNCH
chmod +x launch

# Begins a session on a new host, given the airline, its setup and its ending.
begin() {
  echo "$2" > setup
  echo "$3" > ending
  start_host ./launch
  send 'up tag_printer' "choose $1"
  await published '"began","session":1'
}

expect_tag_and() {
  await published '"event":"ended"'
  sed -n '/"event":"print"/,$p' out | grep -qF "\"reason\":\"$1\"" ||
    fail "no tag and then $1, with: $(cat setup ending)"
}

expect_no_rest() {
  send 'choose BA'
  await published '"began","session":2'
  if sed '1,/"began"/d' out | grep -q unavailable; then fail "BA rested"; fi
}

echo "A tag and a \`done\` count, though they reach the host after the exit."
begin BA 'exec > >(sh filter)' 'echo "done $session"; exit'
expect_tag_and finished
expect_no_rest
stop_host

echo "So they do for any airline, whatever the helper, and however the program ends."
for setup in \
  'exec > >(tee copy)' \
  'exec > >(sh filter | cat | tee copy)' \
  'exec > >(setsid sh filter)' \
  'exec > >(setsid -f sh filter)'; do
  for exit in 'exit 0' 'exit 3' 'kill -KILL $$'; do
    for airline in BA LH; do
      begin "$airline" "$setup" "echo done \$session; $exit"
      expect_tag_and finished
      if [ "$airline" = BA ]; then expect_no_rest; fi
      stop_host
    done
  done

  begin LH "$setup" 'exit 0'
  expect_tag_and program_failed
  stop_host
done

echo "A helper that stays is killed after its second, and is dead before the next session."
for helper in 'sleep 60' 'setsid sleep 60 > /dev/null' 'yes pong'; do
  begin BA : "trap '' TERM; $helper & echo \$! > helper.\$session; exit"
  within 2 published '"session":1,"reason":"program_failed"'
  is_dead "$(cat helper.1)" || fail "the session was forgotten while $helper was alive"
  stop_host
done

echo "A program that leaves no helper isn't waited for."
begin BA : 'date +%s%3N > exited_ms; exit'
expect_tag_and program_failed
[ $(($(date -r out +%s%3N) - $(cat exited_ms))) -lt 900 ] || fail "its exit was heard late"
stop_host

echo "Nor does a helper that holds the output open keep the host from ending."
for setup in 'sleep 20 &' "trap '' TERM; sleep 20 &"; do
  rm -f helper
  echo "$setup echo \$! > helper; wait" > setup
  start_host ./launch
  send 'up tag_printer' 'choose BA' cancel
  await test -s helper
  stop_host_within 5
  published '"airline":"BA","reason":"canceled"' || fail "the choice wasn't canceled"
  is_dead "$(cat helper)" || fail "the helper outlived the host"
done
