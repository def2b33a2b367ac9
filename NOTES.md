# Notes

## Rules that must always hold
1. All panels of one garment are assigned the same revision, even across a crash or a power cut.
2. A new revision starts at the first garment that no machine has begun, so a garment that has been begun never changes revision.
3. A program is never replaced while its machine's log shows a panel in progress.
4. If a machine's position is unknown, the changeover waits.
5. Programs that disagree about a seam or the gauge never go out in the same revision, not even those that the machines came with.
6. The report says exactly how many old panels are still needed, however machines skip, go back or have their logs read again. Those are the missing panels that open garments need, below the newest revision's first garment.
7. A ledger that lacks a revision which a machine's folder records is never used to deliver anything.
8. A log that's found to have changed stops the swap or the revision that relied on it.
9. A garment is never called whole while a panel that it needs is missing, or its revision's programs disagree.
10. Spoiling a panel or closing a garment never changes a revision, a program or a ticket.
11. When a panel is given another machine, what that machine's log already held is neither credited to the panel nor blamed under `knit again`.
12. A note never starts, ends or spoils a panel, and never makes a position known.
13. A round that reports no error leaves no machine in factory.json with another style's ticket, and another style's program never becomes revision 0 while a `ticket` or `newest` shows whose it is.
14. A panel that a round finds in progress with the wrong program is missing until its log shows it started again with the right one.
15. Adding a note anywhere in a log never changes which panels are listed under `knit again`, unless it ends like an entry. The limit is a save that a round catches exactly at the end of a line, which can't be told from a fresh log.

## Other rules that a user would notice
- A remark that ends with `started` or `spoiled`, this style and a garment is reported as a line that isn't an entry, and makes a known position unknown, since a note with no newline may have swallowed that entry. That holds even if the event is only the end of a word, or another note follows. An entry before the note still counts. It's an ordinary remark if it starts the very panel that's in progress, or if that `spoiled` comes just after a `#`, as when an entry is commented out. So is one that names another style, which can't be told from `# restarted needle 14`.
- A style may be named `#`. In an entry, that's the style and begins no note.
- A `spoiled` for another style makes the position unknown and spoils nothing, since that's the only sign that a reject went into the wrong log.
- A panel has one machine, which knits it for one garment after another. Two machines can't share a panel's work.
- A panel exists once `finished` ends it while it's in progress, until a later `started` or `spoiled` for it. So a `spoiled` during the panel doesn't stop its `finished` from counting, and a garbled line or a fresh log during the panel does.
- What a round reads of panels and open garments is saved in the ledger, even while a position is unknown. While there's no ledger to save it in, it's only remembered until the watcher stops.
- A garment needs the panels in factory.json that were also there when its revision was made, even one whose machine came with no program, or that was taken out for a while.
- An earlier release's ledger may not show whether a panel with no program in revision 0 was there at first, or was added before revision 1. Such a panel is needed. If it was added, stop the watcher and set its `is_original` to false in ledger.json.
- A line of closed/STYLE may have spaces around it, but none inside. Garments are numbered from 1 to 9223372036854775807, so any other number is a bad line. A missing list closes nothing, and is no error.
- A panel's new machine is accepted by the first round that reads all of its log and finds no entry for this style but `ready`. Notes don't matter. An empty log will do, and a missing one won't. The starts in its old log still open garments and count as begun. If the panel goes back to its last machine before then, that one's log still counts, unless it has been accepted for another panel. A panel that's new to the style takes its machine's log as it is.
- Programs are compatible when they agree on every `;;Match` that they share. The stitches themselves aren't compared.
- No machine gets a ticket for a garment that was begun with programs that disagree, and the report says why. Once the design is mended, each machine says `ready` at the changeover. The panels that it skips count as still needed until their garments are closed.
- Taking a panel out of factory.json makes no revision, unless the newest revision's programs disagree. Then the panels that are left become one under the usual rules, even with no edit. If none of them goes out edited, the report lists them all as waiting until then.
- An unknown position pauses its whole style. No changeover is chosen, and one that's under way goes no further on any machine.
- A position is unknown if the log is missing, empty but for notes, unreadable, locked for over 250 ms or stops in the middle of a line, even a note, if the program, the ticket or `newest` can't be read, or if `newest` isn't one line with a style and a revision. Such a `newest` is left for you to mend or remove, but don't remove it from beside another style's program. A position is also unknown after a line that's neither an entry nor a note, names another style or ends a panel that wasn't in progress, until the next `ready` or `started`. So begin a fresh log with one of those.
- A garment counts as begun for good once the watcher has read a log that names it, even if it's aborted. While there's no ledger to save that in, it's only remembered until the watcher stops. `ready aran 41` counts 1 to 40 as begun. So a number that's mistyped too high delays later revisions. To undo that before a revision is made, stop the watcher, mend the log, and lower `begun` in ledger.json. If the number was in a `started`, take it out of `started` and `made` there too.
- A machine that goes back to an earlier garment gets that garment's revision again.
- A revision that nobody has begun gives way to the next one, which starts at the same garment.
- Of edits that are saved together, those that conflict are held back and the others go ahead. If panels have to change together, give them a shared `;;Match` that's new or has a new value.
- A design file that's missing, empty, unreadable or has a bad `;;Match` holds back all of its style's edits. So does an edited file that's still open for writing, where Linux can tell.
- A `;;Match` has to begin its line, and is bad if anything but a space or a letter follows the word. It's found in UTF-8, and in UTF-16 that has a byte order mark, with any line endings. A program in a binary format has no terms, so it agrees with every other.
- Names of terms ignore case, and values don't. Both ignore extra spaces.
- A program that's changed at the machine, or can't be read, loses its ticket, even while a position is unknown. A changed one is put back between panels, and a panel that a round finds in progress with it is listed under `knit again`. A ticket that isn't the ledger's, such as one from before a changeover, is withdrawn just as promptly.
- Another style's ticket is withdrawn even if there's no usable ledger. If that machine has no `newest`, it first gets one that names the ticket's style and revision, to show whose program it has. If that can't be saved, it's an error, and the ticket stays until there's a ledger. A ticket that can't be read is an error in a round, since it may be another style's, unless it's no file at all, such as a folder.
- A machine whose garment's revision has no program for its panel gets no ticket. That happens to one that had no program at first, or came with another style's ticket or `newest`, and to a panel that was added later. It can say `ready` at the changeover.
- A panel stays under `knit again` until a start for that garment is judged to have the right program, as README.md says, or the garment is taken out of `mismatched` in ledger.json while the watcher is stopped. A start that's judged while its machine's position is unknown is only listed or cleared once that's known. If the program is missing or unreadable then, the log counts as not yet read.
- An edit to a log's earlier lines doesn't start the panel in progress again. If its `started` and the entry before that are the same as when it was last read in progress, it stays under `knit again`, even if someone has put the right program in meanwhile.
- A log that a round catches half saved, in the middle of a line, doesn't count as read if the entries that it lost then come back.
- When logs are compared, another style's entries count, and spacing and lines that aren't entries don't. A log with no entries leaves those that were last read as they were. A start isn't in progress while its log stops in the middle of a line.
- If the ledger is damaged, or lacks a revision that a ticket names or ends at or that a `newest` names, nothing is delivered for that style and no `newest` that's there is changed until it's restored. The first machine in factory.json whose ticket shows it is reported, or else the first whose `newest` does. But once a running watcher has saved a ledger, it goes by its own copy, and overwrites the file at the next change. So stop it before you restore or edit one.
- `watch` and `once` rewrite a `newest` that's missing, behind or another style's, even while a position is unknown. If that fails, it's an error, and that machine gets no ticket and no swap until it works, even across a crash or a power cut. A right ticket that it already has stays.
- A log or a design that changes or goes during a round is no error. The swap or the revision that relied on it waits for a later round, and the report gives what the round had read. So `once` can exit with 0 and leave edits waiting.
- Machines go on to the end of their tickets while the watcher is down. If it dies or can't save its ledger in the middle of scheduling, they have no tickets until it's working again.
- factory.json is read at the start, so restart the watcher after a change. A machine that's taken out of it keeps its ticket, so remove that by hand, and leave its `newest`.
- Only one `watch` or `once` runs on a factory at a time.
- The folders may be mounts, which are polled each second, but a link can't lead out of the folder that it's in, even to elsewhere in the factory.
- Old programs are never removed from records/.
