# Reviews
Bugs 1 to 5 and items 2 and 14 have since been fixed, within the limits that README.md gives under "Knit again". The owner chose to keep the behavior in the other items.

## 2027-01-09, at 72c0f0a
I read the code and ran the built program. I tried each form of note and time, notes with no newline, and logs that were edited, cut short, started afresh, put back, linked or replaced by a pipe. I tried swapped machines, a change of style and back, a renamed panel, a damaged, lost and restored ledger, the highest garment number, a second watcher, a signal under load, and kills while four example machines knitted. Two logs of 500,000 garments with dates and notes took half a second. I found two bugs, both in `knit again`, and so in the count of old panels and in which garments are whole. No garment's revision changed in either.

Every case below starts afresh from this factory, where revision 1 starts at garment 4. The back, on m2, has knitted garment 1, and has revision 0 with a ticket for 1 to 3.

```sh
mkdir -p designs/aran machines/m1 machines/m2
echo '{"styles": [{"name": "aran", "panels": [
  {"name": "front", "machine": "m1", "file": "front.k"},
  {"name": "back", "machine": "m2", "file": "back.k"}]}]}' > factory.json
for p in front back; do printf ';;Match armhole: 84\n%s\n' $p > designs/aran/$p.k; done
cp designs/aran/front.k machines/m1/program; cp designs/aran/back.k machines/m2/program
say() { echo "$2" >> machines/$1/log; }
knit() { m=$1; shift; for g; do say $m "started aran $g"; say $m "finished aran $g"; done; }
say m1 'ready aran 1'; say m2 'ready aran 1'; sweater once .
knit m1 1 2 3; knit m2 1; sed -i s/84/90/ designs/aran/*.k; sweater once .
```

### Bug 1. A log that's put back or mended calls a mismatched garment whole, and good panels wrong
The back overruns garment 4, which is rightly listed. Its log is started afresh, and later the old lines are put back in front:

```sh
knit m1 4; knit m2 2 3 4; sweater once .
mv machines/m2/log old; say m2 'ready aran 5'; sweater once .
cat old machines/m2/log > joined; mv joined machines/m2/log
sweater once .; sweater garments .
```

**Right answer:** the same as before the lines were put back, since nothing was knitted. Garments 1-3 are whole, 4 is missing its back, and no old panel is needed. Rule 6 in NOTES.md holds even when machines "have their logs read again", rule 9 rules out a whole garment 4, and a `knit again` line "stays until the machine starts that garment again with the right program".

**What it did:** the opposite, with exit code 0, under `watch` too, and it saved that in the ledger. Garment 4 has an armhole of 90 in front and 84 in the back.

    aran: revision 1 starts at garment 4; old panels still needed: 3 (back 3)
    aran: knit again: the back had the wrong program for garments 1-3
    aran: garments 1-3, revision 0: missing back
    aran: garment 4, revision 1: whole

It needs no overrun: if the back knits only 2 and 3, and says `ready aran 4`, 1-3 are listed just the same. Mending one line does it too. README.md warns of this only for an upgrade and for a restored ledger.

- **A typo.** `knit m2 2 3`, a round, `knit m2 4`, `say m2 'started aran 1'`, a round. Correct that 1 to 5, and run a round. The backs of 2 and 3 were right, and no changed line names them, but it lists `garments 1-3`.
- **A note's missing newline.** `knit m1 4; knit m2 2 3; printf '# yarn br' >> machines/m2/log; knit m2 4; say m2 'ready aran 5'`, and a round. Put the newline in, and run a round. The back of 4 was knitted with revision 0, but it says `garment 4, revision 1: whole`.

### Bug 2. A note that's added above earlier lines changes which panels count
```sh
knit m1 4 5; knit m2 2 3 4; say m2 'started aran 5'; say m2 'aborted aran 5'; knit m2 5
sed -i '1i # new needles' machines/m2/log
sweater once .; sweater garments .
```

**Right answer:** what it says without the note, which is `knit again` for `garments 4-5`, and `garments 4-5, revision 1: missing back`. A note is only for people to read (rule 12), and rule 9 applies. NOTES.md lets a start be missed only in a rotated or a fresh log, and this is neither.

**What it did:** it listed only garment 5, and said `garment 4, revision 1: whole`, though that back was knitted with revision 0.

It can also blame good panels, on a machine that kept to its ticket. Have m2 start and abort garment 2 twice, `knit m2 2 3`, and run a round: 1-3 are whole. Add two notes at the top of its log, and run a round. It says `knit again: the back had the wrong program for garments 2-3`, and needs 2 old panels.

### For the owner to decide
These follow the rules as they're written, or are gaps that README.md or NOTES.md names. I saw each one.

**A garment is called whole, with no warning, though it shouldn't be sewn up:**
1. **A reject that can't be read is forgotten at the next start.** After `spoiled aran 1 hole` or `# yarn brspoiled aran 1`, and then `knit m2 3`, a round says nothing of that line, and garment 1 is whole. A `spoiled` that's swallowed by an empty note, `# `, is never reported at all. Should the report keep naming such a line?
2. **A program that's changed at the machine in mid-panel.** The report says `its program isn't revision 0's` until `finished`, and then the panel counts as good. examples/machine.sh says that a program may be read at any time during the panel.
3. **A panel whose revision has no program for it counts, whatever it's knitted with.** If m2 came with no program, the report asks for 3 old backs and gives no ticket for them. When m2 knits garment 1 anyway, with revision 1's program, it's whole.
4. **An overrun in a fresh log that no round saw.** With `ready aran 4`, garment 4, an aborted 5 and then 5, all on revision 0, only 5 is listed, and 4 is whole. A `spoiled` is likewise lost if the log is started afresh before a round reads it.
5. **Renaming a panel** in factory.json from `back` to `Back` makes garments 2 and 3 whole, with no backs, and the old panels needed go from 2 to 0.
6. **Starting the records afresh in mid-changeover,** if the edit changed no `;;Match`, gives a garment with mixed revisions that's whole, as README.md warns.

**A program or a revision changes when it shouldn't:**

7. **An entry that's commented out with no space still counts, if it has a time.** `#2027-01-09 06:10:00 finished aran 3` ended the panel in progress, and m2's program was replaced. `#2027-01-09` has a digit, so it's a time. Now that `#` begins a note, people are likely to write this. Should such a line be refused, as `#oiled` is?
8. **A swallowed start for another style.** After `# yarn brstarted cable 3`, m2 counted as idle, and its program was replaced.
9. **A machine that's taken out keeps a ticket with no end.** m1 was replaced by m5, and knitted garment 4 by its ticket for revision 1. The next edit gave garment 4 revision 2.
10. **A restored backup, with a log that was started afresh since,** let a new revision take over garments that were begun, as README.md warns.
11. **A `;;Match` that isn't recognized agrees with everything.** `;Match armhole: 90`, or the right line in UTF-16 with no byte order mark, went out beside `armhole: 84`, and the report didn't say that the front had lost its terms.

**Work is held up:**

12. **A swallowed `finished` at the changeover.** After `# yarn brfinished aran 3`, the report goes on saying `knitting garment 3`, and m2 gets no ticket for 4. Nothing points to the line.
13. **An innocent remark,** `# front has already started aran 4`, during the back's garment 3, makes the position unknown, so its `finished` doesn't count. This is the open question in NOTES.md.

## 2027-01-09, a second look, at 80210c6
I looked where the review above didn't, and found three more bugs. Its own two are still there, since no code has changed.

These gave no wrong answer:
- 600 generated days through the built program, in which panels were added, taken out, traded and given new machines, amid conflicting edits, overruns and rejects. A model of the real panels agreed with `garments` and the old panels after every round.
- `status` and `garments`, 5,000 times each, beside a watcher, two example machines and a stream of edits.
- machines/, records/ and the whole factory replaced under a watcher, `nohup`, a full output, a locked log, and a design that was written 140,000 times in 15 s.
- Odd style names, terms and `--settle` values, and ledgers that were wrongly edited by hand.
- A ledger of 5,000 revisions (0.3 s), 50,000 terms (0.1 s) and a program of 600 MB (4 s).

I didn't try real power cuts, network disks, or running as another user. Every case below starts afresh from the factory at the top of this file, and every round exits with 0 unless I say so.

### Bug 3. After a round has seen a log emptied, a wrong panel in it is called whole
The back has changed over. Its log is emptied, and a round reports that. Then it knits garment 2 again, without waiting for its ticket, and so with revision 1:

```sh
knit m2 2 3; sweater once .
: > machines/m2/log; sweater once .
say m2 'ready aran 2'; knit m2 2
sweater once .; sweater garments .
```

**Right answer:** `knit again: the back had the wrong program for garment 2`, one old panel needed, and `garment 2, revision 0: missing back`. That's what it says if the log isn't emptied. NOTES.md only lets a start in a fresh log be missed if "no round saw that log before it or during its panel", and here one did, unlike in item 4 above. Rules 6 and 9 apply.

**What it did:** it listed nothing. Garment 2 has an armhole of 84 in front and 90 in the back.

    aran: revision 1 starts at garment 4; old panels still needed: 0
    aran: garments 1-3, revision 0: whole

It's the same if the round sees a fresh log that has only a note, such as `# new shift`.

It also keeps a good panel listed. Run `knit m1 4; knit m2 2 3 4` and a round, which rightly lists garment 4. Empty m2's log, run a round, then `say m2 'ready aran 4'; knit m2 4`, by its ticket and with the right program. The next round still says to knit garment 4 again, and `garments` says `missing back`.

### Bug 4. A fresh log that starts the same garment as the last one hides a wrong panel, even from a round in mid-panel
This is a controller that begins a log for each panel. It knits garment 3, changes over, and knits 3 again without waiting for its ticket:

```sh
knit m2 2; sweater once .
fresh() { printf 'ready aran 3\nstarted aran 3\n' > new; mv new machines/m2/log; }
fresh; sweater once .; say m2 'finished aran 3'; sweater once .
fresh; sweater once .; say m2 'finished aran 3'; sweater once .
sweater garments .
```

**Right answer:** garment 3 is listed under `knit again`, and is missing its back, by the same sentence of NOTES.md: a round saw the log during the panel.

**What it did:** that round said `knitting garment 3, but its program isn't revision 0's`, but listed nothing. Once the panel was finished, it said `old panels still needed: 0` and `garments 1-3, revision 0: whole`. It does so under `watch` too. The test in src/audit.tests gives this very case an extra round, but neither README.md nor NOTES.md says that it needs one.

### Bug 5. A machine that's moved to a new style keeps its old style's ticket, and a garment that it begins changes revision
The front goes to m5, and m1 goes to a style that has no ledger yet:

```sh
mkdir -p designs/cable machines/m5; echo cable > designs/cable/body.k
echo '{"styles": [{"name": "aran", "panels": [
  {"name": "front", "machine": "m5", "file": "front.k"},
  {"name": "back", "machine": "m2", "file": "back.k"}]},
 {"name": "cable", "panels": [{"name": "body", "machine": "m1", "file": "body.k"}]}]}' > factory.json
say m5 'ready aran 4'; sweater once .; cat machines/m1/ticket
```

**Right answer:** m1 has no ticket. NOTES.md says that one "that isn't the ledger's, such as another style's", is withdrawn "even while a position is unknown". It only leaves a ticket to be removed by hand if the machine is taken out of factory.json, as in item 9 above, and m1 is still there.

**What it did:** it reported m1's position as unknown, and left it `aran revision 1 from 4`, which m5 has too. No later round withdraws that while m1 goes on with aran. After `knit m1 4 5`, by that ticket, and `sed -i s/90/96/ designs/aran/*.k`, a round says `aran: revision 2 starts at garment 4`. So there are two fronts with an armhole of 90 for garments that now get 96, against rule 2.

### For the owner to decide
These follow the rules as they're written, or the rules don't clearly cover them. I saw each one. The numbers carry on from the list above.

**A machine gets or keeps a ticket for the wrong program:**

14. **Another style's program becomes a new style's revision 0, if its ticket was removed,** as NOTES.md says to do when a machine is taken out. I took m1 out of aran, removed its ticket, and later gave it to cable, with `ready cable 1`. While the design settled, `watch` gave it `cable revision 0 from 1` for aran's front, and that garment was whole. Its `newest` still said `aran revision 1`. Should that count as a sign of another style's program, as a ticket does?
15. **An empty `program` becomes revision 0** too, and gets a ticket, though an empty design file is held back.
16. **A design file that's a link goes out while it's half written.** With front.k a link to v2.k beside it, which was still open for writing, `once` delivered its first four bytes. NOTES.md only promises to wait "where Linux can tell". By `stet doc io.is_open_for_writing`, it also can't for another user's file, unless the watcher is root, which may well be every programmer's file.
17. **While the ledger can't be saved, a program that's changed at the machine keeps its ticket.** The round exits with 1, but only names the ledger. NOTES.md says that such a program loses its ticket, but also that machines go on while the watcher is down.
18. **Two machines' folders may be one.** With machines/m2 a link to m1, the back was reported `on revision 1` with the front's program, and nothing pointed to the link.

**Work is held up or wasted:**

19. **A note can finish an entry that was cut short,** if its time is one word of digits. `started aran 3` with no newline, and then `1799488800 # power cut`, made the position known, at garment 31799488800. The next revision started after that, so no machine will reach it. Rule 12 rules this out, but the line can't be told from an entry with a note. Should a time need more than digits?
20. **Good panels are blamed if the program goes before a round has seen them.** After `knit m2 2 3`, by its ticket, and `rm machines/m2/program`, a round says that 2-3 "had the wrong program". That's likeliest under `once`, or while the watcher is down.
21. **A new panel whose `;;Match` conflicts holds back every edit,** since a revision needs a program for it. An edit to the back that changed no term was held too, and the report didn't name it. NOTES.md says that "the others go ahead".
22. **A lost copy in records/ isn't made again from a design file that has the same bytes.** With its staged copy gone as well, the back waits for revision 1 and later edits wait too, with exit code 1, until the copy is put back by hand.
23. **A swap drops the program's permissions.** One with mode 660 and a group of its own became 644, in the watcher's group, so anyone could read it.
24. **Removing records/.lock lets `once` run beside a watcher.** After that made a revision, the watcher went by its own copy and reported one "which the ledger lacks", though the file had it.
