# Same Revision, Whole Sweater

In a knitwear factory, the front, back and sleeves of a sweater are knitted on different machines, while programmers keep revising the programs. If one machine changes over before the others, the pieces don't fit. `sweater` is a Linux program that watches the design files and the machines' logs, and gives each machine its new program at the same garment. It also says which garments are whole, and how many old pieces are still needed.

## The words that it uses
- A **style** is a design, such as `aran`. Its **garments** are numbered from 1.
- A **panel** is one piece of a garment, such as its back. Each panel has a machine of its own, which knits it for one garment after another, so two machines can't share its work.
- A **revision** is a set of programs that belong together, one for each panel. Revision 0 is what the machines came with. A new one starts at the first garment that no machine has begun, which is its **changeover**.
- A **ticket** is a file that tells a machine which garments it may knit with the program that it has.
- A machine's **position** is the garment that it's knitting or will knit next, as its log shows. While one is unknown, that style's changeovers wait.
- A **round** is one look at a style's logs and files, and the deliveries that follow from it.
- The **ledger** is where rounds record a style's revisions and panels.

## Try it
Run these from the project's folder. They build the program as tmp/main, set up four pretend machines, and give those their first programs.

```sh
stet build
rm -rf tmp/mill
cp -R examples/mill tmp/mill
for m in m1 m2 m3 m4; do
  mkdir -p tmp/mill/machines/$m
  echo 'ready aran 1' > tmp/mill/machines/$m/log
done
tmp/main once tmp/mill > /dev/null
```

Now the front's machine knits garments 1 and 2, and a programmer widens the armhole.

```sh
examples/machine.sh tmp/mill/machines/m1 aran 1 2 0 > /dev/null
sed -i 's/84 rows/90 rows/' tmp/mill/designs/aran/*.k
tmp/main once tmp/mill
```

The front changes over at once. The others keep their old programs, since those two garments need them:

    aran: revision 2 starts at garment 3; old panels still needed: 6 (back 2, left-sleeve 2, right-sleeve 2)
    aran: front on m1: next is garment 3, on revision 2
    aran: back on m2: next is garment 1, on revision 1
    aran: left-sleeve on m3: next is garment 1, on revision 1
    aran: right-sleeve on m4: next is garment 1, on revision 1

In a factory you'd leave `watch` running. Here it swaps the other three programs between garments 2 and 3.

```sh
tmp/main watch tmp/mill > /dev/null &
for m in m2 m3 m4; do examples/machine.sh tmp/mill/machines/$m aran 1 3 0 > /dev/null; done
kill $!; wait $!
tmp/main garments tmp/mill
```

The last command prints this:

    aran: garments 1-2, revision 1: whole
    aran: garment 3, revision 2: missing front
    aran: whole garments: 2 of 3

## Everyday use
    sweater watch FACTORY [--settle 10s]   run rounds until a signal stops it, and print what changes
    sweater once FACTORY                   run one round, with no wait for edits to settle
    sweater status FACTORY                 report, and change nothing
    sweater garments FACTORY               list the open garments, and change nothing

Only one `watch` or `once` runs on a factory at a time, and the other two commands work beside it. The exit code is 1 if `once`, `status` or `garments` reported an error, and 2 if the program couldn't start. FACTORY is a folder with these files:

| Path | Written by | What it is |
|-|-|-|
| factory.json | you | Each style's panels, with a machine and a design file for each, as in [the example](examples/mill/factory.json) |
| closed/STYLE | you | The garments that are sewn up or scrapped, with a number or a range such as `1-40` on each line |
| designs/STYLE/FILE | programmers | The programs, in any format |
| machines/NAME/log | the machine | Its started and finished panels |
| machines/NAME/program | the watcher | What the machine knits |
| machines/NAME/ticket | the watcher | A line such as `aran revision 1 from 1 to 5`. The newest revision has no `to` |
| machines/NAME/newest | the watcher | The style's newest revision, as in `aran revision 2`, which gives away a lost or old ledger |
| machines/NAME/staged/ | the watcher | Programs that are waiting for their changeover |
| records/STYLE/ | the watcher | The ledger, ledger.json, and a copy of every program. Back this up |

The program that a machine has at first becomes revision 0, unless it has a ticket or another style's `newest` beside it. Even a ticket that names no style keeps it from becoming revision 0.

### Revising a program
Say what has to match with lines such as `;;Match armhole: 84 rows`. An edit is held back until every other panel that names `armhole` agrees, and the other edits go ahead. They become a revision once the design folder has been left alone for `--settle`. If panels have to change together, give them a shared `;;Match` that's new or has a new value.

### What a machine does
A machine adds these **entries** to its log. Each may begin with one word or two for the time, as in `2027-01-09 06:00:00 started aran 41`, and each of those words needs a digit.

| Entry | Meaning |
|-|-|
| `ready aran 41` | No panel is in progress, and garment 41 is next. Write it to begin, to go back or ahead, or to clear an unknown position |
| `started aran 41` | Garment 41's panel is in progress |
| `finished aran 41` | It's done, and 42 is next |
| `aborted aran 41` | It was given up, and 41 is next |
| `spoiled aran 41` | This machine's panel for garment 41 was rejected. It may come at any time, and changes neither the position nor what's begun |

To start a panel, a machine takes an exclusive `flock` on its log, checks that its ticket covers the garment, appends and syncs `started`, and unlocks. If it has no such ticket, it unlocks and tries again later. If it can't write or sync the line, it mustn't knit. [examples/machine.sh](examples/machine.sh) does all of this.

People may add a **note**, which is a `#` as a word of its own and then a remark. It may have its own line or follow an entry, as in `aborted aran 41 # dropped stitch`. End every note with a newline, or it swallows the machine's next line. Don't end a remark like an entry, as in `# restarted aran 42`, since that looks swallowed and makes the position unknown. A **bad line**, which is any that isn't an entry, a note or blank, also makes it unknown.

Let a round read a log just before and just after you edit it or start it afresh. Stop the watcher or hold the log's `flock` while you edit.

### Reading the report
- A panel **exists** once `finished` ends it while it's in progress, until a later `started` or `spoiled` for it. Any other is **missing**, and so is one that's listed under `knit again`.
- A garment is **open** once any machine has started it, even if that was aborted, except while closed/STYLE lists it. It's **whole** if its programs agree and none of the panels that it needs is missing.
- `old panels still needed` counts the missing panels that open garments need, below the newest revision's first garment.

A machine that ignores its ticket can knit a panel with the wrong program. The report then has a line like this, which leaves out garments while they're closed:

    aran: knit again: the back had the wrong program for garments 4-5

A panel that a round finds in progress with the wrong program is always listed. A round also **judges** each new start, which means that it lists or clears that panel by the program that it finds at the machine. These starts count as new:

1. If the log begins with the entries that were last read in it, times included and notes aside, the later starts are new. That holds even if it was empty in between.
2. Otherwise, if a round has since reported it as empty, every start is new.
3. Otherwise, a start is new only if it's in progress, or that panel was never before started for that garment.

Every other verdict stays. [NOTES.md](NOTES.md) has two narrow exceptions to this, and the program's other fine points.

## Changing the factory
factory.json is read at the start, so restart the watcher after you change it.

- **To give a panel another machine,** let a round read the old machine's log, change factory.json, and start the new machine's log afresh with `ready`. Its position is unknown until a round finds no other entry there for this style. The panels that exist still do, and after that round a `spoiled` for one of them goes in the new log.
- **To move a machine to another style,** change factory.json and start its log afresh. The first round withdraws its old ticket. Leave its `newest`, so that its old program can't become the new style's revision 0.
- **To take a machine out,** change factory.json, remove its ticket by hand, and leave its `newest`.

## If the ledger is lost
Nothing is delivered for a style whose ledger is damaged, or lacks a revision that a ticket or a `newest` names. Stop the watcher before you restore or edit a ledger.

**A backup that has every revision is accepted,** however old it is, and catches up from the logs that are there. If any log was started afresh since the backup, do this before you start the watcher:

1. Raise `begun` in ledger.json to the highest garment that any machine has begun.
2. From the old logs or the panels themselves, add the garments that were started since to `started` there, and those that have each panel to its `made`. Keep the ranges in order, and join those that touch.
3. Add `spoiled` to the machine's log for each panel that has been lost since, and not knitted again.

**If there's no such backup,** start the style's records afresh:

1. Stop the watcher, and stop the style's machines between panels.
2. Move records/STYLE/ out of the factory's folder.
3. Remove `ticket`, `newest` and staged/ from the folder of each of the style's machines, including any that you may put back later. Remove `program` too if it's still another style's.
4. Add `ready STYLE N` to each of their logs, with one N above every garment that has been begun, so that no revision can take those over.
5. Start the watcher. The machines' programs become revision 0, and any design files that differ become revision 1, from garment N.
6. Finish the garments below N by hand or scrap them, and list them in closed/STYLE.

## Limits
**`knit again` can be wrong after a log is changed,** so check the panels by hand after any of these:

- A new start is missed if its log goes before a round reads it, or if a fresh log repeats all of the last one's entries, with the same times or none. So is a panel that's knitted again and finished, unseen, in a log that was replaced or corrected since the last round.
- An old start is judged by a later program if a round reports its log as empty and the lines come back changed. So is one that comes back after a round has read only the log's first entries, even a lone `ready`. Put old lines back in front of a fresh log that has entries of its own.
- A save that a round catches exactly at the end of a line looks like such a fresh log, even if you only added a note.
- A corrected line is judged by today's program if it starts a garment for the first time or leaves it in progress. So are a new machine's old lines, if they're put back after it's accepted.
- A program that's changed by hand between rounds decides all the starts that the next round judges.
- A running watcher can miss a correction that's made in place while the log grows, if it keeps the length and is over 4 KB from the end. After a restart, that log counts as corrected.

**The ledger only knows what a round has read and saved:**

- `status` and `garments` save nothing, and nor can a round that has no usable ledger. If a log is started afresh before it's read, its last panels stay missing and its last `spoiled` lines are lost.
- A backup forgets what only the logs that have since gone had said, unless you mend it. A revision can then take over garments that were begun, and a garment can wrongly be called whole, missing or not open. A panel's new machine has to start its log afresh again.
- A backup judges the starts since then by the programs that the machines have now, so check `knit again` by hand if one has changed over.
- Starting the records afresh forgets each garment's revision, the `knit again` list and the panels that the logs no longer show. In mid-changeover, revision 0 becomes a mix that only `;;Match` lines can reveal, so an earlier garment may be called whole and not match.

**A garment can be called whole when it shouldn't be:**

- A reject that can't be read, such as `spoiled aran 1 hole`, is forgotten at the machine's next start. One that an empty note swallows is never reported.
- A panel whose revision has no program for it counts, whatever it was knitted with.
- A panel that's renamed in factory.json is a new panel, so earlier garments no longer need it.

**A machine can get the wrong program, or get one at the wrong time:**

- An entry that's commented out with no space still counts if it has a time, as in `#06:10 finished aran 3`.
- A `started` for another style goes unnoticed if a note swallows it, so the machine can count as idle.
- A `;;Match` that isn't recognized, such as `;Match` or one in UTF-16 with no byte order mark, agrees with everything.
- An empty `program` becomes revision 0, though an empty design file is held back.
- A design file can go out half written if it's a link, or if it's another user's and the watcher isn't root.
- A machine that skips the lock or its ticket can run past a changeover, or start in the instant before a swap.
- A staged program that's changed between its check and the swap is only noticed by the next round.
- While the ledger can't be saved, a program that's changed at the machine keeps its ticket.
- Nothing notices if one machine's folder is a link to another's.
- A swap doesn't keep the old program's permissions or group.
- Removing records/.lock lets a second `watch` or `once` run beside the first.

**Work can be held up or wasted:**

- If a note swallows a `finished`, the machine is still reported as knitting, and nothing points to that line.
- A note whose time is only digits can join an entry that was cut short, and make a huge garment number count as begun.
- Good panels are listed under `knit again` if their program is removed before a round has read their starts.
- A new panel whose `;;Match` conflicts holds back all of its style's edits, and the report names only the conflict.
- A lost copy in records/ isn't made again from the design file. If its staged copy is gone too, its machine and later edits wait until you put it back.

## Coming from an earlier release
An earlier release's ledger still opens, but that release can't read it once this one has saved it.

- Run a round before you edit or replace a log, or give a panel another machine, since the old ledger kept less of what it had read.
- A ledger that has no panels learns them from the logs that are there.
- Lines with notes or two-word times that the earlier release couldn't read now count. Their starts are judged by the machine's present program, if at all, so check `knit again` by hand if it has changed over since.
- The old ledger may not show whether a panel with no program in revision 0 was there at first, or was added before revision 1. Such a panel is needed. If it was added, stop the watcher and set its `is_original` to false in ledger.json.

## What's proved
The proofs are about one round, and the positions, programs and ledger that it has read. The numbers are those of the rules in NOTES.md.

1. **A garment has one revision.** A ticket allows just the garments that the ledger gives its revision, and only goes to a machine that has that revision's program.
2. **A begun garment keeps its revision and its programs,** unless you edit or restore the ledger. A new revision starts just after the last garment that counts as begun.
3. **A program is only replaced while its machine is idle,** and after its ticket is withdrawn. That its log stays locked meanwhile is only tested.
4. **While a position is unknown, its style gets no revision, swap or ticket.** That a right ticket stays is only tested.
5. **Programs that disagree on a `;;Match` never go out together.** That's checked on every call, and the check is proved to be exact. That no more edits are held back than need be is only tested.
6. **The total of old panels is exact, by what the ledger says of the panels.** It leaves out a machine whose position is unknown, and then says `at least`. Which garments were started, which panels they need, and the shares in brackets are only tested.
7. **A ledger that lacks a revision which a `newest` names delivers nothing.** That a ticket also gives it away, and that a good ledger is accepted, are only tested.
8. **A log that's found to have changed stops the revision or the swap.**
9. **A garment is only called whole if its programs agree and the ledger has every panel that it needs,** with the same gaps as in 6. Every open garment is listed once, with just the panels that it lacks.
10. **A `spoiled` for the log's own style changes neither the position nor what's begun.** That spoiling and closing change no delivery is only tested.
11. **What a new machine's log already held is neither credited nor blamed,** while the ledger still has the old machine. Accepting the new one is only tested.
12. **A note on a line of its own starts, ends and spoils no panel, and makes no position known.** A note after an entry is only tested.
13. **A round that reports no error has withdrawn each ticket that it read as another style's,** and no program is adopted from beside such a ticket or `newest`. Telling whose they are, and keeping that program out later, are only tested.
14. **A machine that's known to be in mid-panel with the wrong program has that panel listed** when its log is credited, unless it's new to the panel. That it stays listed is only tested.
15. **A note on a line of its own changes neither a log's starts nor how its entries compare.** That no note changes which panels are listed is only tested.

The compiler also checks that `status` and `garments` make their reports without writing a file, and that only the functions listed in src/main.stet write any.

## What's only tested
- **Reading the files** is only tested. That covers a log's lines, `;;Match` lines, `newest`, closed/STYLE and tickets that the watcher didn't write.
- **Which starts are judged** is compared with a plain model in src/judging.tests, while a log is rewritten in many ways. So nothing proves that a whole garment's panels were knitted with the right programs.
- **That work gets done,** so that ready edits become a revision and every machine is attended to, is compared with a plain model in src/model.tests, on generated working days.
- **Crashes, power cuts, failing disks and races** are simulated in src/faults.tests. The order of a round's steps is proved, but not that it survives them.
- **The report's words,** and the counts on the last line of `garments`, are checked by tests that run the real program on a simulated disk.
- **The built program** runs beside four example machines while it's being killed in test/run.sh, and with 200 machines and millions of log lines in test/large.sh.

Network disks haven't been tried.

## Working on the code
Start at src/line.stet, which puts a round's steps in order and names the module for each. src/ledger.stet assigns revisions, src/audit.stet has the `knit again` rule, and src/mill.tests has the helpers that the tests share. A change has to pass `stet prove --thorough`, and then `stet test --thorough --scripts`.
