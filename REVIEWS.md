# Reviews

## 2027-01-09, at 72c0f0a
I read the code and ran the built program. I tried each form of note and time, notes with no newline, and logs that were edited, cut short, started afresh, put back, linked or replaced by a pipe. I tried swapped machines, a change of style and back, a renamed panel, a damaged, lost and restored ledger, the highest garment number, a second watcher, a signal under load, and kills while four example machines knitted. Two logs of 500,000 garments with dates and notes took half a second. I found two bugs, both in `knit again`, and so in the count of old panels and in which garments are whole. No garment's revision changed in either.

Every case below starts afresh from this factory, where revision 1 starts at garment 4. The back, on m2, has knitted garment 1, and has revision 0 with a ticket for 1 to 3.

```sh
mkdir -p designs/aran machines/m1 machines/m2
echo '{"styles": [{"name": "aran", "panels": [
  {"name": "front", "machine": "m1", "file": "front.k"},
  {"name": "back", "machine": "m2", "file": "back.k"}]}]}' > factory.json
for p in front back; do printf ';;Match armhole: 84\n%s\n' $p > designs/aran/$p.k; done
cp designs/aran/front.k machines/m1/program; cp designs/aran/back.k machines/m2/program
say() { echo "$2" >> machines/$1/log; }
knit() { m=$1; shift; for g; do say $m "started aran $g"; say $m "finished aran $g"; done; }
say m1 'ready aran 1'; say m2 'ready aran 1'; sweater once .
knit m1 1 2 3; knit m2 1; sed -i s/84/90/ designs/aran/*.k; sweater once .
```

### Bug 1. A log that's put back or mended calls a mismatched garment whole, and good panels wrong
The back overruns garment 4, which is rightly listed. Its log is started afresh, and later the old lines are put back in front:

```sh
knit m1 4; knit m2 2 3 4; sweater once .
mv machines/m2/log old; say m2 'ready aran 5'; sweater once .
cat old machines/m2/log > joined; mv joined machines/m2/log
sweater once .; sweater garments .
```

**Right answer:** the same as before the lines were put back, since nothing was knitted. Garments 1-3 are whole, 4 is missing its back, and no old panel is needed. Rule 6 in NOTES.md holds even when machines "have their logs read again", rule 9 rules out a whole garment 4, and a `knit again` line "stays until the machine starts that garment again with the right program".

**What it did:** the opposite, with exit code 0, under `watch` too, and it saved that in the ledger. Garment 4 has an armhole of 90 in front and 84 in the back.

    aran: revision 1 starts at garment 4; old panels still needed: 3 (back 3)
    aran: knit again: the back had the wrong program for garments 1-3
    aran: garments 1-3, revision 0: missing back
    aran: garment 4, revision 1: whole

It needs no overrun: if the back knits only 2 and 3, and says `ready aran 4`, 1-3 are listed just the same. Mending one line does it too. README.md warns of this only for an upgrade and for a restored ledger.

- **A typo.** `knit m2 2 3`, a round, `knit m2 4`, `say m2 'started aran 1'`, a round. Correct that 1 to 5, and run a round. The backs of 2 and 3 were right, and no changed line names them, but it lists `garments 1-3`.
- **A note's missing newline.** `knit m1 4; knit m2 2 3; printf '# yarn br' >> machines/m2/log; knit m2 4; say m2 'ready aran 5'`, and a round. Put the newline in, and run a round. The back of 4 was knitted with revision 0, but it says `garment 4, revision 1: whole`.

### Bug 2. A note that's added above earlier lines changes which panels count
```sh
knit m1 4 5; knit m2 2 3 4; say m2 'started aran 5'; say m2 'aborted aran 5'; knit m2 5
sed -i '1i # new needles' machines/m2/log
sweater once .; sweater garments .
```

**Right answer:** what it says without the note, which is `knit again` for `garments 4-5`, and `garments 4-5, revision 1: missing back`. A note is only for people to read (rule 12), and rule 9 applies. NOTES.md lets a start be missed only in a rotated or a fresh log, and this is neither.

**What it did:** it listed only garment 5, and said `garment 4, revision 1: whole`, though that back was knitted with revision 0.

It can also blame good panels, on a machine that kept to its ticket. Have m2 start and abort garment 2 twice, `knit m2 2 3`, and run a round: 1-3 are whole. Add two notes at the top of its log, and run a round. It says `knit again: the back had the wrong program for garments 2-3`, and needs 2 old panels.

### For the owner to decide
These follow the rules as they're written, or are gaps that README.md or NOTES.md names. I saw each one.

**A garment is called whole, with no warning, though it shouldn't be sewn up:**
1. **A reject that can't be read is forgotten at the next start.** After `spoiled aran 1 hole` or `# yarn brspoiled aran 1`, and then `knit m2 3`, a round says nothing of that line, and garment 1 is whole. A `spoiled` that's swallowed by an empty note, `# `, is never reported at all. Should the report keep naming such a line?
2. **A program that's changed at the machine in mid-panel.** The report says `its program isn't revision 0's` until `finished`, and then the panel counts as good. examples/machine.sh says that a program may be read at any time during the panel.
3. **A panel whose revision has no program for it counts, whatever it's knitted with.** If m2 came with no program, the report asks for 3 old backs and gives no ticket for them. When m2 knits garment 1 anyway, with revision 1's program, it's whole.
4. **An overrun in a fresh log that no round saw.** With `ready aran 4`, garment 4, an aborted 5 and then 5, all on revision 0, only 5 is listed, and 4 is whole. A `spoiled` is likewise lost if the log is started afresh before a round reads it.
5. **Renaming a panel** in factory.json from `back` to `Back` makes garments 2 and 3 whole, with no backs, and the old panels needed go from 2 to 0.
6. **Starting the records afresh in mid-changeover,** if the edit changed no `;;Match`, gives a garment with mixed revisions that's whole, as README.md warns.

**A program or a revision changes when it shouldn't:**

7. **An entry that's commented out with no space still counts, if it has a time.** `#2027-01-09 06:10:00 finished aran 3` ended the panel in progress, and m2's program was replaced. `#2027-01-09` has a digit, so it's a time. Now that `#` begins a note, people are likely to write this. Should such a line be refused, as `#oiled` is?
8. **A swallowed start for another style.** After `# yarn brstarted cable 3`, m2 counted as idle, and its program was replaced.
9. **A machine that's taken out keeps a ticket with no end.** m1 was replaced by m5, and knitted garment 4 by its ticket for revision 1. The next edit gave garment 4 revision 2.
10. **A restored backup, with a log that was started afresh since,** let a new revision take over garments that were begun, as README.md warns.
11. **A `;;Match` that isn't recognized agrees with everything.** `;Match armhole: 90`, or the right line in UTF-16 with no byte order mark, went out beside `armhole: 84`, and the report didn't say that the front had lost its terms.

**Work is held up:**

12. **A swallowed `finished` at the changeover.** After `# yarn brfinished aran 3`, the report goes on saying `knitting garment 3`, and m2 gets no ticket for 4. Nothing points to the line.
13. **An innocent remark,** `# front has already started aran 4`, during the back's garment 3, makes the position unknown, so its `finished` doesn't count. This is the open question in NOTES.md.
