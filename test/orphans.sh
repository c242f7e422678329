#!/bin/sh
# Kills parts of a program's tree of processes, and sees that the rest don't outlive its session.
set -eu
. "$(dirname "$0")/helpers.sh"

cp "$DEMO/kiosk.json" .
echo '[]' > board.json

# BA's launcher has a helper that ignores SIGTERM, which has one of its own in another session. The
# launcher's parent is the process that the runtime starts to watch the tree.
cat > launch <<'LAUNCH'
#!/bin/sh
if [ "$1" = BA ]; then
  echo $$ > launcher.pid
  echo $PPID > watcher.pid
  sh -c 'trap "" TERM; echo $$ > helper.pid; setsid sleep 40 & echo $! > stray.pid; wait' \
    < /dev/null > /dev/null &
fi
exec "$DEMO/airline" "$1"
LAUNCH
chmod +x launch

start_session() {
  rm -f ./*.pid
  start_host ./launch
  send 'choose BA'
  await published '"began","session":1'
  await test -s stray.pid
}

expect_all_dead() {
  for file in *.pid; do is_dead "$(cat "$file")" || fail "$file is alive $1"; done
}

echo "Whichever is killed, and however, a program only counts as dead once its helpers are."
# The watcher blocks every signal that it can.
for blow in KILL:launcher SEGV:launcher TERM:launcher KILL:watcher; do
  start_session
  kill -"${blow%:*}" "$(cat "${blow#*:}.pid")"
  await published '"reason":"program_failed"'
  expect_all_dead "after $blow"
  stop_host
done

echo "Nor do they outlive the host, when the watcher is killed as it ends."
start_session
end_input
sleep 0.5
kill -KILL "$(cat watcher.pid)"
stop_host
expect_all_dead "after the host has ended"

echo "A process that the host's own script started is left alone."
printf '#!/bin/sh\nsleep 40 < /dev/null & echo $! > feed\nexec "%s" "$@"\n' "$PROGRAM" > wrapper
chmod +x wrapper
PROGRAM=./wrapper
start_session
kill -KILL "$(cat watcher.pid)"
await published '"reason":"program_failed"'
stop_host
if is_dead "$(cat feed)"; then fail "the host killed a process that wasn't a program's"; fi
kill "$(cat feed)"
