#!/bin/sh
# Stands in for any airline's program. After a scan it prints what it may, and finishes.
set -eu

code=$1
offered=
echo ready
while read -r order session rest; do
  case $order in
    ping) echo pong ;;
    begin | services) offered=$rest ;;
    scan)
      case $offered in *boarding_pass*) printf 'print %s pass_printer %s pass for %s\n' "$session" "$code" "$rest" ;; esac
      case $offered in *bag_tags*) printf 'print %s tag_printer %s tag for %s\n' "$session" "$code" "$rest" ;; esac
      echo "done $session"
      ;;
    wipe) echo "wiped $session" ;;
  esac
done
