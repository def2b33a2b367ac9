#!/bin/sh
# Runs a changeover in a factory of 200 machines, with a log of two million lines and a program of
# 50 MB.
set -eu
mkdir -p mill/designs mill/machines
styles=
for s in $(seq 1 50); do
  mkdir "mill/designs/s$s"
  panels=
  for p in 1 2 3 4; do
    mkdir "mill/machines/m$s-$p"
    echo "ready s$s 1" > "mill/machines/m$s-$p/log"
    echo old > "mill/machines/m$s-$p/program"
    echo new > "mill/designs/s$s/p$p.k"
    panels="$panels${panels:+,}{\"name\":\"p$p\",\"machine\":\"m$s-$p\",\"file\":\"p$p.k\"}"
  done
  styles="$styles${styles:+,}{\"name\":\"s$s\",\"panels\":[$panels]}"
done
echo "{\"styles\":[$styles]}" > mill/factory.json
seq 1 1000000 | awk '{ print "started s1 " $1; print "finished s1 " $1 }' > mill/machines/m1-1/log
yes 'knit + f12 3' | head -c 50000000 > mill/designs/s1/p1.k

"$PROGRAM" once mill > out
grep -q '^s1: revision 1 starts at garment 1000001; old panels still needed: 3000000 ' out
[ "$(grep -c 'on revision 1$' out)" = 197 ]
cmp mill/designs/s1/p1.k mill/machines/m1-1/program
"$PROGRAM" status mill | diff out -
