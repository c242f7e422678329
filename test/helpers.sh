# Helpers for the scripts that play the panel to the built program, $PROGRAM.

DEMO=$(cd "$(dirname "$0")/../demo" && pwd)
export DEMO

fail() {
  echo "$1"
  tail -n 20 out log | cut -c 1-300
  exit 1
}

# Writes the demo's board, and its config with these `seconds`.
set_up_demo() {
  sed "s/\"seconds\": .*/\"seconds\": $1/" "$DEMO/kiosk.json" > kiosk.json
  "$DEMO/departures" > board.json
}

# Writes an empty board, and a config whose only airline is BA, with this service. A second argument
# adds fields to the config.
set_up_ba() {
  echo '[]' > board.json
  cat > kiosk.json <<CONFIG
{"memory_mb": 1, ${2:+$2,}
  "airlines": [{"code": "BA", "name": "British", "memory_mb": 1, "services": ["$1"]}]}
CONFIG
}

# Prints this many x's.
filler() { head -c "$1" /dev/zero | tr '\0' x; }

new_pipe() {
  rm -f "$1"
  mkfifo "$1"
}

# Starts the host on ./kiosk.json and ./board.json, with this launcher. Its output goes to ./out and
# its log to ./log, unless a second and a third argument name other places.
start_host() {
  new_pipe panel
  : > out
  : > log
  "$PROGRAM" --config kiosk.json --board board.json --launcher "$1" \
    < panel > "${2:-out}" 2> "${3:-log}" &
  host=$!
  exec 3> panel
}

end_input() { exec 3>&-; }

stop_host() {
  end_input
  wait "$host" || fail "the host exited with $?"
}

stop_host_within() {
  end_input
  within "$1" is_dead "$host"
  stop_host
}

send() { printf '%s\n' "$@" >&3; }

# Waits up to this many seconds for a command to succeed.
within() {
  tries=$(($1 * 20))
  shift
  for _ in $(seq "$tries"); do
    if "$@"; then return; fi
    sleep 0.05
  done
  fail "gave up waiting for: $*"
}

await() { within 30 "$@"; }

published() { grep -qF -- "$1" out; }
logged() { grep -qF -- "$1" log; }
offers_tags() { grep '"event":"menu"' out | tail -n 1 | grep -q bag_tags; }
offers_no_tags() { ! offers_tags; }
is_dead() { ! grep -qs '^State:.[^Z]' "/proc/$1/status"; }
