#!/bin/sh
# Kills parts of a program's tree of processes, and sees that the rest don't outlive its session.
set -eu
. "$(dirname "$0")/helpers.sh"
DEMO=$(cd "$(dirname "$0")/../demo" && pwd)
export DEMO

cp "$DEMO/kiosk.json" .
echo '[]' > board.json

# BA's launcher has a helper, which has one of its own in another session. The launcher's parent is
# the process that the runtime starts to watch the tree.
cat > launch <<'LAUNCH'
#!/bin/sh
if [ "$1" = BA ]; then
  echo $$ > launcher.pid
  echo $PPID > watcher.pid
  sh -c 'echo $$ > helper.pid; setsid sleep 40 & echo $! > stray.pid; wait' < /dev/null > /dev/null &
fi
exec "$DEMO/airline" "$1"
LAUNCH
chmod +x launch

start_session() {
  rm -f ./*.pid
  start_host ./launch
  send 'choose BA'
  await published '"began","session":1'
  await test -s stray.pid
}

expect_all_dead() {
  for file in *.pid; do is_dead "$(cat "$file")" || fail "$file is alive $1"; done
}

echo "A program whose watcher is killed only counts as dead once its helpers are."
start_session
kill -KILL "$(cat watcher.pid)"
await published '"reason":"program_failed"'
expect_all_dead "after its session was forgotten"
stop_host
