# Same Revision, Whole Sweater

`sweater` delivers revised knitting programs to machine folders only at points where every panel of a garment will still match. It groups compatible edits into a revision, starts that at the first garment that no machine has begun, and swaps each machine's program between panels when it gets there. It runs on Linux.

    sweater watch FACTORY [--settle 10s]   deliver revisions until a signal stops it
    sweater once FACTORY                   deliver what can be delivered now, with no wait to settle
    sweater status FACTORY                 report, and change nothing

A report looks like this, and `watch` prints each line when it changes:

    aran: revision 2 starts at garment 6; old panels still needed: 3 (back 3)
    aran: front on m1: knitting garment 6, on revision 2
    aran: back on m2: knitting garment 3, on revision 1

The exit code is 1 if `once` or `status` reported an error, and 2 if the program couldn't start.

## Try it
Build it with `stet build`, which writes tmp/main. This runs four pretend machines, and widens the armhole while they knit:

    cp -R examples/mill tmp/mill
    tmp/main watch tmp/mill --settle 1s &
    watcher=$!
    examples/machine.sh tmp/mill/machines/m1 aran 1 6 1 > /dev/null &
    for m in m2 m3 m4; do examples/machine.sh tmp/mill/machines/$m aran 1 6 2 > /dev/null & done
    sleep 3; sed -i 's/84 rows/90 rows/' tmp/mill/designs/aran/*.k
    sleep 12; kill $watcher

## A factory's folder
| Path | Written by | What it is |
|-|-|-|
| factory.json | you | Each style's panels, with a machine and a design file for each, as in [examples/mill](examples/mill/factory.json) |
| designs/STYLE/FILE | programmers | The programs, in any format |
| machines/NAME/log | the machine | Its started and finished panels |
| machines/NAME/program | the watcher | What the machine knits. One that's there at first becomes revision 0, which gets no tickets if its programs disagree |
| machines/NAME/ticket | the watcher | The garments that program is for, as in `aran revision 1 from 1 to 5`. The newest revision has no `to` |
| machines/NAME/staged/ | the watcher | Programs that are waiting for their changeover |
| records/STYLE/ | the watcher | The ledger of revisions, and a copy of every program. Back this up |

**Programmers** say what has to match with lines such as `;;Match armhole: 84 rows`. An edit is held back until every other panel that names `armhole` agrees. Edits become a revision once the design folder has been left alone for `--settle`.

**A log** has a line for each of these, which may begin with one word for the time:

| Line | Meaning |
|-|-|
| `ready aran 41` | No panel is in progress, and garment 41 is next. Write it to begin, to go back or ahead, or to clear an unknown position |
| `started aran 41` | Garment 41's panel is in progress |
| `finished aran 41` | It's done, and 42 is next |
| `aborted aran 41` | It was given up, and 41 is next |

**To start a panel,** a machine takes an exclusive `flock` on its log, checks that its ticket covers the garment, appends and syncs `started`, and unlocks. If the ticket is missing or doesn't cover the garment, it unlocks and tries again later. [examples/machine.sh](examples/machine.sh) does this. A machine that skips these steps can run past a changeover, or start in the instant between the watcher's last look at its log and the swap. The report lists the overrun panels that it finds as `knit again`.

## What's proved
These hold for the positions and programs that a round has read. Reading them from the files is only tested.
- A garment has one revision: two tickets from a ledger never disagree about it, and a ticket is only issued to a machine that has that revision's program.
- A new revision starts just after the last garment that's known to be begun. No change to a ledger alters the revision or the programs of a garment that's begun.
- A program is only moved into place when its machine is idle, after its ticket is withdrawn and its log is looked at again. A machine only counts as idle if it said `ready`, or ended the panel that it started.
- While any of a style's positions is unknown, no revision is scheduled, no program is replaced and no ticket is issued.
- Each machine's count of old panels is exactly the garments from its position up to the newest revision.
- `status` writes no file. The compiler checks this, apart from the visit that locks and reads a machine's folder.

That a revision has a program for every panel, and that they agree on every `;;Match`, is checked on every call. Which edits are held back is only tested.

The rest is only tested too: that the rules survive a kill, a power cut or a failing disk at each file operation, the locking, following logs, settling, finding overruns, and the report's totals and words. test/run.sh runs the built watcher beside four machines while killing it, and compares what they knitted. Network disks haven't been tried.
