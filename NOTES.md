# Notes

## Open questions
- **Can a machine be asked to wait?** The spec only gives us a log, and no watcher can stop a machine that starts its next panel before its program is swapped. So each machine gets a ticket, which says what garments its program is for, and is asked to lock its log while it reads the ticket and starts a panel. A machine that ignores this can still overrun a changeover. The watcher then reports the panels to knit again.
- **What makes edits compatible?** We take it that programs declare what has to match, such as the gauge or the rows in an armhole, and are compatible when they agree on all that they share. The stitches themselves aren't compared.
- **How much waits for a machine whose position is unknown?** We take the strict reading: all of its style. No changeover is chosen, and one that's under way goes no further on any machine.
- **Can two machines share one panel's work?** We assume not. Each panel of a style has one machine, which knits that panel for one garment after another.

## Rules that must always hold
1. All panels of one garment are assigned the same revision, even across a crash or a power cut.
2. A new revision starts at the first garment that no machine has begun, so a garment that has been begun never changes revision.
3. A program is never replaced while its machine's log shows a panel in progress.
4. If a machine's position is unknown, the changeover waits.
5. Programs that disagree about a seam or the gauge never go out in the same revision.
6. The report says exactly how many old panels are still needed.
