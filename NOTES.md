# Notes

## Rules that must always hold
1. All panels of one garment are assigned the same revision, even across a crash or a power cut.
2. A new revision starts at the first garment that no machine has begun, so a garment that has been begun never changes revision.
3. A program is never replaced while its machine's log shows a panel in progress.
4. If a machine's position is unknown, the changeover waits.
5. Programs that disagree about a seam or the gauge never go out in the same revision, not even those that the machines came with.
6. The report says exactly how many old panels are still needed, however machines skip, go back or have their logs read again. Those are the missing panels that open garments need, below the newest revision's first garment.
7. A ledger that lacks a revision which a machine's folder records is never used to deliver anything.
8. A log that's found to have changed stops the swap or the revision that relied on it.
9. A garment is never called whole while a panel that it needs is missing, or its revision's programs disagree.
10. Spoiling a panel or closing a garment never changes a revision, a program or a ticket.
11. When a panel is given another machine, what that machine's log already held is neither credited to the panel nor blamed under `knit again`.
12. A note never starts, ends or spoils a panel, and never makes a position known.
13. A round that reports no error leaves no machine in factory.json with another style's ticket, and another style's program never becomes revision 0 while a `ticket` or `newest` shows whose it is.
14. A panel that a round finds in progress with the wrong program is missing until its log shows it started again with the right one.
15. Adding a note anywhere in a log never changes which panels are listed under `knit again`, unless it ends like an entry. The limit is a save that a round catches exactly at the end of a line, which can't be told from a fresh log.

## Other rules that a user would notice

### Logs and positions
- A position is unknown if the log is missing, empty but for notes, unreadable, locked for over 250 ms or stops in the middle of a line, even a note. So it is if the program, the ticket or `newest` can't be read, or if `newest` isn't one line with a style and a revision. That pauses the whole style, even in mid-changeover.
- A position is also unknown after a bad line, an entry for another style, or the end of a panel that wasn't in progress, until the next `ready` or `started`. So begin a fresh log with one of those. Another style's `spoiled` spoils nothing, and this is the only sign that a reject went into the wrong log.
- A note may follow a time, and its remark may be empty and needn't be UTF-8. Notes count in the report's line numbers, and are never printed. `#oiled` is a bad line, and so is `finished aran 41 OK`. A style may be named `#`, which in an entry begins no note.
- A remark ends like an entry if it ends with `started` or `spoiled`, this style and a garment, even if the event is only the end of a word, or another note follows. Its line is reported as not being an entry, but an entry before the note still counts. It's an ordinary remark if it starts the very panel that's in progress, or if that `spoiled` comes just after a `#`, as when an entry is commented out.
- A garment counts as begun for good once the watcher has read a log that names it, even if it's aborted, and `ready aran 41` counts 1 to 40 as begun. So a number that's mistyped too high delays later revisions. To undo that before a revision is made, stop the watcher, mend the log, and lower `begun` in ledger.json. If the number was in a `started`, take it out of `started` and `made` there too.
- A log or a design that changes or goes during a round is no error. The swap or the revision that relied on it waits for a later round, and the report gives what the round had read. So `once` can exit with 0 and leave edits waiting.

### Designs and revisions
- Only the `;;Match` terms that programs share are compared, and not their stitches. Names ignore case, and values don't. Both ignore extra spaces.
- A `;;Match` has to begin its line, and is bad if anything but a space or a letter follows the word. It's found in UTF-8, and in UTF-16 that has a byte order mark, with any line endings. A program in a binary format has no terms.
- A design file that's missing, empty, unreadable or has a bad `;;Match` holds back all of its style's edits. So does an edited file that's still open for writing, where Linux can tell.
- A revision that nobody has begun gives way to the next one, which starts at the same garment.
- Taking a panel out of factory.json makes no revision, unless the newest revision's programs disagree. Then the panels that are left become one under the usual rules, even with no edit. If none of them goes out edited, the report lists them all as waiting until then.

### Tickets and programs
- A machine that goes back to an earlier garment gets that garment's revision again.
- A machine gets no ticket for a garment whose revision's programs disagree, or whose revision has no program for its panel, and the report says why. It can say `ready` at the changeover. The panels that it skips, if their garments need them, count as still needed until those are closed.
- A machine loses its ticket, even while a position is unknown, if its program is changed or can't be read, or the ticket isn't the ledger's. A changed program is put back between panels.
- Another style's ticket is withdrawn even if there's no usable ledger. If that machine has no `newest`, it first gets one that names the ticket's style and revision, to show whose program it has. If that can't be saved, it's an error, and the ticket stays until there's a ledger. A ticket that can't be read is an error in a round, since it may be another style's, unless it's no file at all, such as a folder.
- A round rewrites a `newest` that's missing, behind or another style's, even while a position is unknown. If that fails, it's an error, and that machine gets no ticket and no swap until it works, even across a crash or a power cut. A right ticket that it already has stays. A `newest` that can't be understood is left for you to mend or remove, but don't remove it from beside another style's program.
- Machines go on to the end of their tickets while the watcher is down. If it dies or can't save its ledger in the middle of scheduling, they have no tickets until it's working again.

### Panels and garments
- A `spoiled` during a panel doesn't stop its `finished` from counting, but a bad line or a fresh log does.
- A garment needs the panels in factory.json that were also there when its revision was made, even one whose machine came with no program, or that was taken out for a while.
- Garments are numbered up to 9223372036854775807. A line of closed/STYLE may be blank or have spaces around it, but none inside. If any line is bad, or the file can't be read, the report begins with an error and no garment is closed, but deliveries go on. A missing file closes nothing, and is no error.
- `garments` goes by the logs as they are now. It says only `programs disagree` of garments whose programs do. For a style with an error, no ledger or an unknown position, it prints what `status` does.
- A panel's new machine is accepted once a round has read all of its log, so an empty log will do, and a missing one won't. The starts in its old log still open garments and count as begun. If the panel goes back to its last machine before then, that one's log still counts, unless it has been accepted for another panel. A panel that's new to the style takes its machine's log as it is.

### Knit again
- A start that's judged while its machine's position is unknown is only listed or cleared once that's known. If the program is missing or unreadable then, the log counts as not yet read. To clear a panel by hand, stop the watcher and take its garment out of `mismatched` in ledger.json.
- Only a round that saves the ledger counts as having read a log or reported it as empty, so `status` doesn't.
- When logs are compared, another style's entries count, and spacing and lines that aren't entries don't. A log with no entries leaves those that were last read as they were.
- An edit to a log's earlier lines doesn't start the panel in progress again. If its `started` and the entry before that are the same as when it was last read in progress, it stays listed, even if someone has put the right program in meanwhile.
- A log that a round catches half saved, in the middle of a line, has no start in progress, and doesn't count as read if the entries that it lost then come back.

### The ledger and the folders
- What a round reads of begun garments, panels and open garments is saved in the ledger, even while a position is unknown. While there's no ledger to save it in, it's only remembered until the watcher stops.
- While a ledger is refused, no `newest` that's there is changed. The report names the first machine in factory.json whose ticket names or ends at a revision that the ledger lacks, or else the first whose `newest` names one.
- Once a running watcher has saved a ledger, it goes by its own copy, and overwrites the file at the next change.
- The folders may be mounts, which are polled each second, but a link can't lead out of the folder that it's in, even to elsewhere in the factory.
- Old programs are never removed from records/.
