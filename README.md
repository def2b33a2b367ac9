# Same Revision, Whole Sweater

`sweater` delivers revised knitting programs to machine folders only at points where every panel of a garment will still match. It groups compatible edits into a revision, starts that at the first garment that no machine has begun, and swaps each machine's program between panels when it gets there. It also keeps count of the panels that exist, and says which garments are whole. It runs on Linux.

    sweater watch FACTORY [--settle 10s]   deliver revisions until a signal stops it
    sweater once FACTORY                   deliver what can be delivered now, with no wait to settle
    sweater status FACTORY                 report, and change nothing
    sweater garments FACTORY               list the open garments and what they lack, and change nothing

A report looks like this, and `watch` prints each line when it changes:

    aran: revision 2 starts at garment 6; old panels still needed: 3 (back 3)
    aran: front on m1: knitting garment 6, on revision 2
    aran: back on m2: knitting garment 3, on revision 1

The exit code is 1 if `once`, `status` or `garments` reported an error, and 2 if the program couldn't start.

## Try it
Build it with `stet build`, which writes tmp/main. This runs four pretend machines, and widens the armhole while they knit:

    cp -R examples/mill tmp/mill
    tmp/main watch tmp/mill --settle 1s &
    watcher=$!
    examples/machine.sh tmp/mill/machines/m1 aran 1 6 1 > /dev/null &
    for m in m2 m3 m4; do examples/machine.sh tmp/mill/machines/$m aran 1 6 2 > /dev/null & done
    sleep 3; sed -i 's/84 rows/90 rows/' tmp/mill/designs/aran/*.k
    sleep 12; kill $watcher

## A factory's folder
| Path | Written by | What it is |
|-|-|-|
| factory.json | you | Each style's panels, with a machine and a design file for each, as in [examples/mill](examples/mill/factory.json) |
| closed/STYLE | you | The garments that are sewn up or scrapped, if any |
| designs/STYLE/FILE | programmers | The programs, in any format |
| machines/NAME/log | the machine | Its started and finished panels |
| machines/NAME/program | the watcher | What the machine knits. One that's there at first becomes revision 0, unless the `ticket` or `newest` beside it is another style's. That revision gets no tickets if its programs disagree |
| machines/NAME/ticket | the watcher | The garments that program is for, as in `aran revision 1 from 1 to 5`. The newest revision has no `to` |
| machines/NAME/newest | the watcher | The style's newest revision, as in `aran revision 2`, whichever one that machine is on. It gives away a ledger that's lost or out of date, and a program that's another style's |
| machines/NAME/staged/ | the watcher | Programs that are waiting for their changeover |
| records/STYLE/ | the watcher | The ledger of revisions and panels, and a copy of every program. Back this up |

**Programmers** say what has to match with lines such as `;;Match armhole: 84 rows`. An edit is held back until every other panel that names `armhole` agrees. Edits become a revision once the design folder has been left alone for `--settle`.

**A log** has a line for each of these, which may begin with one word or two for the time, as in `2027-01-09 06:00:00 started aran 41`. Each of those words has to have a digit in it.

| Line | Meaning |
|-|-|
| `ready aran 41` | No panel is in progress, and garment 41 is next. Write it to begin, to go back or ahead, or to clear an unknown position |
| `started aran 41` | Garment 41's panel is in progress |
| `finished aran 41` | It's done, and 42 is next |
| `aborted aran 41` | It was given up, and 41 is next |
| `spoiled aran 41` | This machine's panel for garment 41 was rejected. It may come at any time, and changes neither the position nor what's begun |

**A note** is a `#`, as a word of its own, and then a remark for people to read. The remark may be empty, and needn't be UTF-8. A note may have a line to itself, with or without a time, or follow an entry, which counts as usual:

    # new needles
    2027-01-09 06:09:30 # yarn break at needle 14
    aborted aran 41 # dropped stitch

A note never starts, ends or spoils a panel, and never makes a position known, so a log that has only notes is reported as empty. Notes count in the report's line numbers, and are never printed. Any other line that isn't blank makes the position unknown, such as `#oiled`, `finished aran 41 OK` or one with three words for the time.

**End every note with a newline, and don't end a remark like an entry.** A note with no newline swallows the machine's next line, as in `# yarn brstarted aran 42`. So a remark that ends like a `started` or a `spoiled` for the log's style is reported as a line that isn't an entry, and makes the position unknown. Write `# restarted aran 42 by hand`, and not `# restarted aran 42`. NOTES.md has the exact rule.

**To start a panel,** a machine takes an exclusive `flock` on its log, checks that its ticket covers the garment, appends and syncs `started`, and unlocks. If the ticket is missing or doesn't cover the garment, it unlocks and tries again later. If it can't write or sync the line, it mustn't knit. [examples/machine.sh](examples/machine.sh) does this. A machine that skips these steps can run past a changeover, or start in the instant between the watcher's last look at its log and the swap. The report lists the overrun panels that it finds as `knit again`.

## Panels and garments
- A panel **exists** once `finished` ends it while it's in progress, until a later `started` or `spoiled` for it. Any other is **missing**, as is one that's listed under `knit again`.
- A garment **needs** each panel in factory.json, except one that was added after its revision was made.
- A garment is **open** once any machine has started it, even if that was aborted, except while closed/STYLE lists it. That file has a number, or a range such as `1-40`, on each line. If any line is something else but blank, or the file can't be read, the report begins with an error and no garment is closed. Deliveries go on.

`old panels still needed` counts the missing panels that open garments need, below the newest revision's first garment. `garments` lists the open garments, from the logs as they are now, and works beside a watcher:

    aran: garments 1-2, revision 0: whole
    aran: garment 3, revision 0: missing front
    aran: garments 4-6, revision 1: missing back, sleeve
    aran: whole garments: 2 of 6

Garments whose revision's programs disagree say only `programs disagree`. For a style with an error, no ledger or an unknown position, it prints what `status` does.

**Logs that were never read count for nothing.** What `watch` or `once` has read is saved in the style's ledger, and outlasts restarts and fresh logs. `status` and `garments` save nothing, and nor can a round while the style has no ledger that it can use. So let a round read a log before you start it afresh, or its last panels stay missing and its last `spoiled` lines are lost. A ledger from an earlier release has no panels, and learns them from the logs that are there. It doesn't know which machine had which panel either, so run a round before you change that. Lines with notes or two-word times that an earlier release couldn't read now count. Their starts are judged by the program that the machine has now, if at all, so check `knit again` by hand if it has changed over since. An earlier release also kept less of what it had read, so run a round before you edit or replace a log. It can't read the ledger after that.

**To give a panel another machine,** let a round read the old machine's log, change factory.json, and start the new machine's log afresh with `ready`. Its position is unknown until a round finds no other entry there for this style. The panels that exist still do, and a `spoiled` for one of them now goes in the new machine's log, after that round.

**To move a machine to another style,** change factory.json and start its log afresh. The first round withdraws its old ticket, whatever state the new style is in. Leave its `newest` there, so that its old program can't become the new style's revision 0.

## Knit again
    aran: knit again: the back had the wrong program for garments 4-5

This line leaves out closed garments, and lists them again if they're reopened. A panel that a round finds in progress with the wrong program is always listed. Otherwise, a round **judges** each new start: it lists or clears that panel by the program that it finds at the machine. A log can't always show which starts are new, so:

1. If the log begins with the entries that were last read in it, times included and notes aside, the later starts are judged. That holds even if it was empty in between.
2. Otherwise, if a round has since reported it as empty, every start is judged.
3. Otherwise, a start is judged only if it's in progress, or that panel was never before started for that garment.

Every other verdict stays. NOTES.md has two narrow exceptions, for an edit during a panel and for a log that's half saved. The rule has these limits, so check the panels by hand after any of them:

- **A new start can be missed,** which leaves a wrong panel whole or a good one listed. That happens if its log goes before a round reads it, or if a panel is knitted again and finished, unseen, in a log that was replaced or corrected since the last round. It also happens if a fresh log repeats all of the last one's entries, with the same times or none. So let a round read a log just before and just after you change it.
- **An old start can be judged by a later program,** which can blame a good panel or clear a wrong one. That happens if a round reports the log as empty and its lines come back changed, or if they come back after a round has read only their first entries, even a lone `ready`. It happens to a corrected line that starts a garment for the first time, or leaves it in progress, and to a new machine's old lines if they're put back after it's accepted. So put old lines back in front of a fresh log that has entries of its own, and stop the watcher or hold the log's `flock` while you edit it.
- **A program that's changed by hand between rounds** decides all the starts that the next round judges.
- **Only a round that saves the ledger counts** as having read a log or reported it as empty, so `status` doesn't. A running watcher can miss a correction that's made in place while the log grows, if it keeps the length and is over 4 KB from the end. After a restart, that log counts as corrected.

## Restoring a backup
**A backup that has every revision is accepted, however old it is.** It catches up from the logs that are there, and forgets what only the logs that have since been started afresh had said:

- **Garments that were begun.** The next revision can take them over, and then their panels may not match.
- **Panels and open garments.** A panel that was finished since is missing, and a garment that was started since isn't open. A panel that was since spoiled, started again or listed under `knit again` exists again, so its garment may wrongly be called whole.
- **A panel's new machine,** whose position is then unknown until its log is started afresh.

It also judges the starts since then by the programs that the machines have now, so check `knit again` by hand if one has changed over meanwhile.

If any log was started afresh since the backup, do this before you start the watcher:

1. Raise `begun` in ledger.json to the highest garment that any machine has begun.
2. From the old logs or the panels themselves, add the garments that were started since to `started` there, and those that have each panel to its `made`. Keep the ranges in order, and join those that touch.
3. Add `spoiled` to the machine's log for each panel that has been lost since, and not knitted again.

## Starting a style's records afresh
If the ledger lacks a revision that a machine's ticket or `newest` names, nothing is delivered for that style. Restore a ledger that has it if you can. If there's none, or you want to start again:

1. Stop the watcher, and stop the style's machines between panels.
2. Move records/STYLE/ out of the factory's folder.
3. Remove `ticket`, `newest` and staged/ from the folder of each of the style's machines, including any that you've taken out and may put back. Remove `program` too if it's still another style's.
4. Add `ready STYLE N` to each of their logs, with one N that's above every garment that has been begun.
5. Start the watcher. The machines' programs become revision 0, and any design files that differ become revision 1, from garment N.

**This forgets which revision each garment had.** Revision 0 is whatever each machine has then, which in the middle of a changeover is a mix of revisions, and only `;;Match` lines can show that. So a garment below N that's unfinished, or has a panel knitted again, may not match, and the report won't say so. The `knit again` list is lost too, and so are the panels that the logs no longer show. Finish those garments by hand or scrap them, and list them in closed/STYLE, since `garments` could call them whole. If you skip step 4 and a log was restarted, a new revision may also take over garments that were already begun.

## Limits
A garment can be called whole when it shouldn't be:

- A reject that can't be read, such as `spoiled aran 1 hole`, is forgotten at the machine's next start. One that an empty note swallows is never reported.
- A panel whose revision has no program for it counts, whatever it was knitted with.
- A panel that's renamed in factory.json is a new panel, so earlier garments no longer need it.

A machine can get the wrong program, or get one at the wrong time:

- An entry that's commented out with no space still counts if it has a time, as in `#06:10 finished aran 3`.
- A `started` for another style goes unnoticed if a note swallows it, so the machine can count as idle.
- A `;;Match` that isn't recognized, such as `;Match` or one in UTF-16 with no byte order mark, agrees with everything.
- An empty `program` becomes revision 0, though an empty design file is held back.
- A design file can go out half written if it's a link, or if it's another user's and the watcher isn't root.
- While the ledger can't be saved, a program that's changed at the machine keeps its ticket.
- Nothing notices if one machine's folder is a link to another's.
- A swap doesn't keep the old program's permissions or group.
- Removing records/.lock lets a second `watch` or `once` run beside the first.

Work can be held up or wasted:

- If a note swallows a `finished`, the machine is still reported as knitting, and nothing points to that line.
- A note whose time is only digits can join an entry that was cut short, and make a huge garment number count as begun.
- Good panels are listed under `knit again` if their program is removed before a round has read their starts.
- A new panel whose `;;Match` conflicts holds back all of its style's edits, and the report names only the conflict.
- A lost copy in records/ isn't made again from the design file. If its staged copy is gone too, its machine and later edits wait until you put it back.

## What's proved
A **round** is one look at a style's logs and files, and the deliveries that follow from it. `once` runs one, and `watch` repeats them. The proofs are about one round, and the positions, programs and ledger that it has read. The rules below share these gaps, which are only tested:

- **Reading the files:** turning a log's lines into entries, finding a program's `;;Match` lines, and reading `newest` and closed/STYLE.
- **Which starts are judged for `knit again`.** Rules 6 and 9 take that list as it is, so nothing proves that a whole garment's panels were knitted with the right programs. "Knit again" above gives its limits.
- **That work gets done:** that a round makes a revision of the edits that are ready, and attends to every machine.
- **Crashes, power cuts and races.** The order of a round's steps is proved, but not that this order survives them.
- **The report's words.**

The numbers are those of the rules in NOTES.md.

1. **A garment has one revision.** A ticket allows just the garments that the ledger gives its revision, and only goes to a machine that has that revision's program. A delivery that succeeds leaves the right ticket or none. It gives an idle machine its program and ticket, if its revision has a program for it and the programs agree. Before a revision is made, every ticket is withdrawn and every log is then found unchanged. New tickets come from the ledger that the round last saved. A withdrawal is synced to the disk, and so is a machine's folder before a ticket goes in.
2. **A begun garment keeps its revision and its programs.** A new revision starts just after the last garment that the ledger or a log counts as begun. Following a log never lowers that count, even if the log is replaced. This doesn't cover a ledger that you edit or restore.
3. **A program is only replaced while its machine is idle,** after its ticket is withdrawn and its log is then found unchanged. A machine only counts as idle if it said `ready`, or ended the panel that it started. A log is locked before it's read. That it stays locked for the round is only tested.
4. **While any of a style's positions is unknown, no revision is made, no program is replaced and no ticket is issued.** A ticket that's checked then is withdrawn, unless the machine has the right program for every garment that it allows. That a right ticket stays is only tested.
5. **Programs that disagree on a `;;Match` never go out together.** No such revision is made, and one that the machines came with gets no ticket and no swap. The agreement is checked on every call, and that check is proved to be exact. When edits are grouped, two more things are checked on every call: every panel has a program, and a term's new value goes to every panel whose design file names it. If the design files all agree, none is held back for a conflict, and they're grouped to replace programs that disagree even with no edit. Programs that agree are only replaced for an edit. Where the files disagree, that no more are held back than need be is only tested.
6. **The total of old panels is exact, by what the ledger says of the panels.** It counts the missing panels that open garments need, below the newest revision. If a machine's position is unknown, its panels are left out, and the total says `at least`. Each entry makes or loses a panel as "Panels and garments" says, and the ledger takes the last word on each. Which garments were started, which panels a revision needs, and the shares in brackets are only tested.
7. **A ledger that lacks a revision which a `newest` names delivers nothing.** No revision is made, no program is staged or replaced, no ticket is issued and no `newest` is brought up to date. No fresh ledger is begun while a `newest` names a revision of the style. A machine only gets a ticket once its `newest` is up to date. Its position is unknown if `newest`, the ticket or the program can't be read. That a ticket also gives away an old ledger, and that a good ledger is accepted, are only tested.
8. **A log that's found to have changed stops the revision or the swap,** as 1 and 3 say. That a changed log or design is no error is only tested.
9. **A garment is only called whole if its revision's programs agree and the ledger has every panel that it needs,** with the same gaps as in 6. Every open garment is listed once, in order, with its revision and just the panels that it lacks. The last line's counts, and when `status` is printed instead, are only tested.
10. **A `spoiled` for the log's own style changes neither the position nor what's begun.** That spoiling and closing change no revision, program or ticket is only tested.
11. **What a new machine's log already held is neither credited to its panel nor blamed under `knit again`,** while the ledger still has the old machine. Telling when the log is fresh enough to accept, keeping the position unknown until then, and forgetting the old lines afterward are only tested.
12. **A note on a line of its own starts, ends and spoils no panel, and makes no position known.** If it doesn't name the style, the position stays as it was. After a line that ends like a `started` for the style, the position is unknown or that very panel is in progress. That an entry with a note counts as usual is only tested. So is noticing a swallowed `spoiled`, or a swallowed `started` that has its own note.
13. **A round that reports no error has withdrawn each ticket that it read as another style's,** and no program is adopted from a machine whose ticket or `newest` is then known to be another style's. The step that withdraws those first saves a `newest` that was missing. Telling whose a ticket is, that the `newest` keeps the program out of a later ledger, and that an unreadable ticket is an error are only tested.
14. **A machine that's known to be in mid-panel with the wrong program has that panel listed** when its log is credited, unless the machine is new to the panel. The garments for the `knit again` line are just the listed ones that aren't closed. That a panel stays listed until it's started again is only tested.
15. **A note on a line of its own changes neither a log's starts nor the fingerprints that its entries are compared by.** That no note changes which panels are listed is only tested.

A design file, a copy in records/ and a staged program are each checked against their digest before they're delivered, and it's proved that a swap only follows such a check. Nothing stops someone from changing a staged file between that check and the swap, which the next round would notice.

The compiler checks that the function which makes the report for `status` and `garments` writes no file, and that only the functions listed in src/main.stet write any.

## What's only tested
- src/model.tests runs `once` and `watch` beside a plain model of the rules, on generated days of knitting, edits, spoiled panels, closed garments, notes, garbled and fresh logs, and power cuts. It compares the count of old panels and all that `garments` prints. It also restores a backup of the ledger from any point of such a day, and src/restore.tests tries each state that `newest` can be in.
- src/faults.tests tries a kill, a power cut, a failing disk, a machine that starts a panel and a log or design that changes or goes, at the file operations of a round. src/midround.tests checks the report after such a change, and that real failures stay errors. src/machine.tests and src/records.tests cut the power after a run that died before it synced.
- src/waiting.tests tries each kind of wrong ticket beside each kind of unknown position, and src/moved.tests moves a machine to another style, whatever fails.
- src/judging.tests compares `knit again` with a plain model of its rule, under `once` and `watch`, while a log is emptied, cut, corrected, put back and given notes. src/audit.tests compares it with what was really knitted, and src/rewritten.tests also tries half-saved logs and an earlier release's ledgers.
- src/stock.tests, src/closed.tests and src/handover.tests try missing panels, lists of closed garments and new machines. src/linking.tests plays a whole day, opens the ledgers of an earlier release and mends a backup.
- src/log_notes.tests plays a shift with dates and notes, and src/panel_log.tests cuts a note short at each byte before a `started`.
- Other tests cover following logs, noticing that a file has changed, settling, taking a panel out, finding overruns, and the rest of the report's words.
- test/run.sh runs the built watcher beside four copies of examples/machine.sh while killing it, and compares what they knitted. test/large.sh runs a changeover of 200 machines, lists 750,000 garments and reads a million notes, and test/adapter.sh fails the example machine's writes to its log.

Network disks haven't been tried.
