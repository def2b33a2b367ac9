#!/bin/sh
# Runs a changeover in a factory of 200 machines, with a log of two million lines and a program of
# 50 MB. Then it lists the garments, after half a million panels are spoiled, and reads a log
# with a million notes.
set -eu
mkdir -p mill/designs mill/machines
styles=
for s in $(seq 1 50); do
  mkdir "mill/designs/s$s"
  panels=
  for p in 1 2 3 4; do
    mkdir "mill/machines/m$s-$p"
    echo "ready s$s 1" > "mill/machines/m$s-$p/log"
    echo old > "mill/machines/m$s-$p/program"
    echo new > "mill/designs/s$s/p$p.k"
    panels="$panels${panels:+,}{\"name\":\"p$p\",\"machine\":\"m$s-$p\",\"file\":\"p$p.k\"}"
  done
  styles="$styles${styles:+,}{\"name\":\"s$s\",\"panels\":[$panels]}"
done
echo "{\"styles\":[$styles]}" > mill/factory.json
seq 1 1000000 | awk '{ print "started s1 " $1; print "finished s1 " $1 }' > mill/machines/m1-1/log
yes 'knit + f12 3' | head -c 50000000 > mill/designs/s1/p1.k

"$PROGRAM" once mill > out
grep -q '^s1: revision 1 starts at garment 1000001; old panels still needed: 3000000 ' out
[ "$(grep -c 'on revision 1$' out)" = 197 ]
cmp mill/designs/s1/p1.k mill/machines/m1-1/program
"$PROGRAM" status mill | diff out -

# Every other front is spoiled, from the last to the first, and one garment in four is closed.
seq 1000000 -2 2 | sed 's/^/spoiled s1 /' >> mill/machines/m1-1/log
mkdir mill/closed
seq 999997 -4 1 > mill/closed/s1
"$PROGRAM" once mill > out
grep -q '^s1: .* needed: 2750000 (p1 500000, p2 750000, p3 750000, p4 750000)$' out
echo 'ready s1 1000001' > mill/machines/m1-1/log
"$PROGRAM" garments mill > out
[ "$(grep -c '^s1: garment [0-9]*, revision 0: missing p1, p2, p3, p4$' out)" = 500000 ]
grep -qx 's1: whole garments: 0 of 750000' out

# The spoiled fronts are knitted again, with dates and notes, and with revision 1's program. The
# last note is a line of 20 MB. A round sees the fresh log first, so that its starts are audited.
"$PROGRAM" once mill > out
seq 2 2 1000000 | awk -v time='2027-01-09 06:00:00' '{
  print time, "started s1", $1
  print time, "# yarn break at needle 14"
  print time, "finished s1", $1, "# cone 7"
}' >> mill/machines/m1-1/log
{ yes '# s1 14' | head -c 20000000 | tr '\n' ' '; echo; } >> mill/machines/m1-1/log
"$PROGRAM" once mill > out
grep -qx 's1: p1 on m1-1: next is garment 1000001, on revision 1' out
grep -q '^s1: knit again: the p1 had the wrong program for garments 2, 4, .*, 1000000$' out
