#!/bin/sh
# Runs the built host with a panel that never reads, which takes over a minute. After `stet build`,
# run it from an empty folder, with the program's whole path in PROGRAM.
set -eu
. "$(dirname "$0")/../test/helpers.sh"

set_up_ba bag_tags

cat > launch <<'LAUNCH'
#!/bin/sh
echo ready
grep -q begin
exec yes 'print 1 tag_printer another'
LAUNCH
chmod +x launch

echo "A panel that stops reading ends the host, after a minute."
new_pipe unread
exec 4<> unread
start_host ./launch unread
send 'up tag_printer' 'choose BA'
sleep 59
if is_dead "$host"; then fail "the host gave up early"; fi
await logged "can't write to the panel"
code=0
wait "$host" || code=$?
[ "$code" = 1 ] || fail "the host exited with $code"
