# Helpers for the scripts that play the panel to the built program, $PROGRAM.

fail() {
  echo "$1"
  tail -n 20 out log | cut -c 1-300
  exit 1
}

# Starts the host on ./kiosk.json and ./board.json, with this launcher.
start_host() {
  rm -f panel
  mkfifo panel
  : > out
  : > log
  "$PROGRAM" --config kiosk.json --board board.json --launcher "$1" < panel > out 2> log &
  host=$!
  exec 3> panel
}

stop_host() {
  exec 3>&-
  wait "$host" || fail "the host exited with $?"
}

send() { printf '%s\n' "$@" >&3; }

# Waits up to this many seconds for a command to succeed.
within() {
  tries=$(($1 * 20))
  shift
  for _ in $(seq "$tries"); do
    if "$@"; then return; fi
    sleep 0.05
  done
  fail "gave up waiting for: $*"
}

await() { within 30 "$@"; }

published() { grep -qF -- "$1" out; }
logged() { grep -qF -- "$1" log; }
is_dead() { ! grep -qs '^State:.[^Z]' "/proc/$1/status"; }
