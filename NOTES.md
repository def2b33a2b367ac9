# Notes

## Open questions
- **Should each machine's folder record the newest revision, so that an old ledger is always noticed?** Today only the tickets give a restored ledger away. They don't if there are none, as after a crash in the middle of scheduling, or if every machine is on a revision that the backup already ends. The lost revision's garments are then assigned again, which breaks rules 1 and 2. A file beside each ticket would close this, but would have to be removed by hand whenever a style's records are reset.
- **Should old panels be counted by position, or by what the logs show as finished?** We count from each machine's position up to the changeover. So panels that a machine skips with `ready` drop out of the count, as do those under `knit again`, and going back for one panel counts all those after it too. Counting what's finished would need every log's whole history.
- **Should taking a panel out of factory.json make a revision?** It doesn't. So if that panel was the one whose program disagreed in revision 0, the others get no tickets until a design file is edited.
- **Can a machine be asked to wait?** The spec only gives us a log, and no watcher can stop a machine that starts its next panel before its program is swapped. So each machine gets a ticket, which says what garments its program is for, and is asked to lock its log while it reads the ticket and starts a panel. A machine that ignores this can still overrun a changeover. The watcher then reports the panels to knit again.
- **What makes edits compatible?** We take it that programs declare what has to match, such as the gauge or the rows in an armhole, and are compatible when they agree on all that they share. The stitches themselves aren't compared.
- **What becomes of garments that were begun with programs that disagree?** Machines may come with such programs. Rule 5 forbids knitting on with them, and rule 2 forbids giving those garments another revision. So no machine gets a ticket for them, and the report says why. Once the design is mended, each machine says `ready` at the changeover. Until it does, the panels that it will skip count as still needed.
- **How much waits for a machine whose position is unknown?** We take the strict reading: all of its style. No changeover is chosen, and one that's under way goes no further on any machine.
- **Can two machines share one panel's work?** We assume not. Each panel of a style has one machine, which knits that panel for one garment after another.

## Rules that must always hold
1. All panels of one garment are assigned the same revision, even across a crash or a power cut.
2. A new revision starts at the first garment that no machine has begun, so a garment that has been begun never changes revision.
3. A program is never replaced while its machine's log shows a panel in progress.
4. If a machine's position is unknown, the changeover waits.
5. Programs that disagree about a seam or the gauge never go out in the same revision, not even those that the machines came with.
6. The report says exactly how many old panels are still needed.

## Other rules that a user would notice
- A position is unknown if the log is missing, empty, unreadable, locked for over 250 ms or stops in the middle of a line, or if the program or the ticket can't be read. It's also unknown after a line that isn't an entry, names another style or ends a panel that wasn't in progress, until the next `ready` or `started`. So begin a fresh log with one of those.
- A garment counts as begun for good once the watcher has read a log that names it, even if it's aborted. While there's no ledger to save that in, it's only remembered until the watcher stops. `ready aran 41` counts 1 to 40 as begun. So a number that's mistyped too high delays later revisions. To undo that before a revision is made, stop the watcher, mend the log, and lower `begun` in ledger.json.
- A machine that goes back to an earlier garment gets that garment's revision again. Its old panels are then counted from there.
- A revision that nobody has begun gives way to the next one, which starts at the same garment.
- Of edits that are saved together, those that conflict are held back and the others go ahead. If panels have to change together, give them a shared `;;Match` that's new or has a new value.
- A design file that's missing, empty, unreadable or has a bad `;;Match` holds back all of its style's edits. So does an edited file that's still open for writing, where Linux can tell.
- A `;;Match` has to begin its line, and is bad if anything but a space or a letter follows the word. It's found in UTF-8, and in UTF-16 that has a byte order mark, with any line endings. A program in a binary format has no terms, so it agrees with every other.
- Names of terms ignore case, and values don't. Both ignore extra spaces.
- A program that's changed at the machine, or can't be read, loses its ticket, even while a position is unknown. A changed one is put back between panels. A ticket that isn't the ledger's, such as another style's or one from before a changeover, is withdrawn just as promptly.
- A machine whose garment's revision has no program for its panel gets no ticket. That happens to one that had no program at first, or came with another style's ticket, and to a panel that was added later. It can say `ready` at the changeover.
- A `knit again` line stays until the machine starts that garment again with the right program, or the garment is taken out of `mismatched` in ledger.json while the watcher is stopped. A start can be missed if its log was rotated before the watcher read it, or if it's in a fresh log and no round saw that log before it or during its panel.
- If the ledger is damaged, or lacks a revision that a ticket names or ends at, nothing is delivered for that style until it's restored. But once a running watcher has saved a ledger, it goes by its own copy, and overwrites the file at the next change. So stop it before you restore or edit one.
- Machines go on to the end of their tickets while the watcher is down. If it dies or can't save its ledger in the middle of scheduling, they have no tickets until it's working again.
- factory.json is read at the start, so restart the watcher after a change. A machine that's taken out of it keeps its ticket, so remove that by hand.
- Only one `watch` or `once` runs on a factory at a time.
- The folders may be mounts, which are polled each second, but a link can't lead out of the folder that it's in, even to elsewhere in the factory.
- Old programs are never removed from records/.
