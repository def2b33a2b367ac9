#!/bin/sh
# machine.sh FOLDER STYLE FIRST LAST SECONDS
#
# Plays a knitting machine, and shows what a real one's adapter has to do. It knits garments FIRST
# to LAST, takes SECONDS over each, and prints each one's number, revision and last program line.
set -eu
folder=$1 style=$2 garment=$3 last=$4 seconds=$5

# Each of these runs with the log locked, and open for appending as descriptor 9.
# They check each step, since `set -e` doesn't apply in the condition of an `until`.
add_entry() {
  echo "$1 $style $garment" >&9 || exit 1
  sync "$folder/log" || exit 1
}

start_if_allowed() {
  read -r ticket_style _ revision _ from _ to 2> /dev/null < "$folder/ticket" || return 1
  [ "$ticket_style" = "$style" ] || return 1
  [ "$from" -le "$garment" ] && [ "$garment" -le "${to:-$garment}" ] || return 1
  add_entry started
}

locked() { { flock 9 && "$@"; } 9>> "$folder/log"; }

mkdir -p "$folder"
locked add_entry ready
while [ "$garment" -le "$last" ]; do
  until locked start_if_allowed; do sleep 0.05; done
  sleep "$seconds"

  # The program may be read at any time during the panel.
  echo "$garment $revision $(tail -n 1 "$folder/program")"
  locked add_entry finished
  garment=$((garment + 1))
done
