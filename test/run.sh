#!/bin/sh
# Runs the built watcher beside four machines at different speeds, while the design keeps changing
# and the watcher keeps being killed. Then it compares what each machine really knitted.
set -eu
examples=$(dirname "$0")/../examples
cp -R "$examples/mill" mill
garments=60

watcher= machines=
trap 'kill $watcher $machines 2> /dev/null || true' EXIT

start_watcher() {
  "$PROGRAM" watch mill --settle 50ms >> report 2>> errors &
  watcher=$!
}

# Each edition changes the armhole, so its three files only match each other.
save_edition() {
  for file in front back sleeve; do
    printf ';;Match armhole: %s\nedition-%s\n' "$1" "$1" > "mill/designs/aran/$file.k"
    sleep 0.04
  done
}

wait_for_edition() {
  tries=0
  until [ "$(cat mill/machines/*/program 2> /dev/null | grep -cx "edition-$1")" = 4 ]; do
    tries=$((tries + 1))
    [ $tries -lt 300 ] || { echo "edition $1 wasn't delivered"; exit 1; }
    sleep 0.1
  done
}

save_edition 0
start_watcher
for pace in m1:0.05 m2:0.09 m3:0.07 m4:0.12; do
  name=${pace%:*}
  timeout 120 sh "$examples/machine.sh" "mill/machines/$name" aran 1 $garments "${pace#*:}" > "$name" &
  machines="$machines $!"
done

wait_for_edition 0
for edition in $(seq 1 12); do
  save_edition "$edition"
  sleep "0.$((edition % 4 + 1))"
  if [ $((edition % 3)) = 0 ]; then
    kill -KILL "$watcher"
    wait "$watcher" 2> /dev/null || true
    start_watcher
  fi
done

for machine in $machines; do wait "$machine"; done
machines=

# The last edition goes out even if the machines have finished by then.
wait_for_edition 12

kill -TERM "$watcher"
wait "$watcher"
watcher=

[ "$(wc -l < m1)" = $garments ]
for name in m2 m3 m4; do diff m1 "$name"; done
[ "$(cut -d ' ' -f 3 m1 | uniq | wc -l)" -ge 2 ] || { echo "there was no changeover"; exit 1; }
if grep 'knit again' report || grep . errors; then exit 1; fi
"$PROGRAM" status mill | grep -q 'old panels still needed: 0$'
"$PROGRAM" garments mill | grep -qx "aran: whole garments: $garments of $garments"

# A named pipe in place of a file is reported, and doesn't hang a round.
rm mill/machines/m1/log mill/designs/aran/back.k
mkfifo mill/machines/m1/log mill/designs/aran/back.k
timeout 20 "$PROGRAM" once mill > out
grep -q 'front on m1: position unknown' out
grep -q "back.k can't be read" out
