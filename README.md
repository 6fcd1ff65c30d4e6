# watchbudget
watchbudget reports the changes in a tree that has more folders than Linux will let you watch. It gives
the kernel watches that you allow to the busiest folders, whose changes are then told at once. It polls
the rest, which means that it scans them in rotation. You get one stream of changes, and a forecast of
how late they may be in each part of the tree.

## Running it
These commands build the program, start it on a small tree, and make a file there a second later:

    stet build
    rm -rf tmp/demo && mkdir -p tmp/demo/src
    (sleep 1; echo hello > tmp/demo/src/a.c) &
    tmp/main tmp/demo --watches 100 --polls 500

It prints these lines of JSON, and then another `delays` line every 10 s until you press Ctrl-C:

    {"event":"ready","folders":2,"entries":1}
    {"event":"delays","round":1,"watches":1,"areas":[{"area":".","worst_delay_ms":71,"watched":0,"polled":1,"unreadable":0},{"area":"src","worst_delay_ms":86,"watched":1,"polled":0,"unreadable":0}]}
    {"event":"created","path":"src/a.c","kind":"file"}

Each `worst_delay_ms` will vary from run to run. So may `round`, `watches`, `watched` and `polled`, since
the first report comes while the watches are still being given out.

The rest of this page uses these words:

- The **top** is the folder that you name, and every path is relative to it.
- The **inventory** is the first pass over the whole tree, which later changes are measured against.
- A **scan** lists one folder and examines each name in it.
- A **round** is one pass of the rotation, in which each polled folder has one turn to be scanned.
- A folder's **score** says how busy it has lately been. It earns a point for each second in which it's
  seen to change, and its points fade with time.
- An **area** is a folder directly below the top, or at `--area-depth`, with all that's in it. Each folder
  above that depth is an area by itself, and the top's is named `.`.
- A **lasting change** is a difference in a name's metadata that's still there when the name is next
  looked at. Several changes between two looks are reported as one.

| Event | Meaning |
|-|-|
| `ready` | The inventory is done, and changes are reported from here on. `folders` counts the top too, and `entries` counts every name below it |
| `created`, `modified`, `removed` | Something has changed at `path`. A rename is a removal and a creation, of all that's inside too |
| `unreadable` | Some or all of the folder at `path` can't be read, for `reason`. Its changes follow when it can |
| `caught_up` | With `--state`, all that changed since the last run has been told, up to the number `seq` |
| `delays` | This gives the round's number and how many watches are held. For each area, it counts the folders that are watched, polled and unreadable, and forecasts the longest that a change made there so far may take to be reported. A sudden flood may outrun that |

A change's `kind` is `file`, `folder`, `link` (a symbolic one), `pipe`, `socket`, `char_device` or
`block_device`, or else `unknown` if the system doesn't say.

| Option | Default | Meaning |
|-|-|-|
| `--watches N` | 1000 | The most kernel watches to hold. 0 only polls |
| `--polls N` | 1000 | The most folders to scan in any second, after the inventory |
| `--half-life DURATION` | 1m | How long an idle folder takes to lose half its score |
| `--report-every DURATION` | 10s | How often `delays` is printed |
| `--area-depth N` | 1 | How many levels below the top an area begins |
| `--settle DURATION` | 20ms | How long events are gathered, and then lines held. Use 2s on a disk with coarse times, such as FAT |
| `--skip NAME` | | Leaves out everything with this name, such as `.git`. It can be repeated |
| `--pin PATH` | | Keeps a watch on the folder at PATH and on every folder below it. It can be repeated |
| `--state DIR` | | Remembers in DIR what has been told, and goes on from there. Without it, nothing lasts from one run to the next |

When standard output is a regular file, as with `> changes.log`, that file is called the log. It's left
out, under whatever name it has in the tree. It isn't counted in `entries` and earns its folder no points,
and a file that it's renamed over is reported as removed. For a pipe, as with `| tee changes.log`, use
`--skip changes.log`.

The program exits with 1 if the top goes away, 2 if it can't start, 3 if its output, its inotify
handle or a save fails, and 141 if its reader leaves. After SIGINT, SIGTERM or SIGHUP it writes the
changes that it has found, however long the reader takes, and ends by that signal. Press Ctrl-C again
to stop waiting.

## Limits
On one machine, 300,000 folders with 1.2 million files took 7 s to list and 380 MB to hold, and
polling them at the default rate took 5% of a core. The program has these limits:

- A write through a memory map or another hard link may take about a minute to be told in a watched
  folder.
- A folder that's huge or slow to list holds up all the others, even pinned ones, and a change may then
  miss its forecast.
- A kill can leave half a line in a full pipe, so each run should get a fresh pipe.
- A folder that's moved away and back just as a watch is asked for is noticed by its times. That can
  fail on a disk with a clock of its own, and for the top or a folder above it. Changes below it may
  then take about a minute.
- A tree thousands of levels deep is slow. A chain of 3,000 folders took 83 s to list.

## Pinning where you work
This command pins the folder `src` of the tree above, and with it every folder that's made there:

    tmp/main tmp/demo --pin src

A pinned folder doesn't have to earn a watch. It has one by `ready`, or as soon as it's found, and no
folder that isn't pinned can take it. The others compete by their scores for the watches that are left.
On one machine, in a tree of 100,000 folders, a first edit in a pinned one was told in 0.05 s.

PATH is relative to the top, and goes by whole names, so `work` doesn't pin `workshop`. `./work/` is the
same as `work`, and `.` is the top. Pins may overlap. One on a file, a link or something that's skipped
does nothing. If PATH is empty, is absolute or has `..` as a name, it exits with 2. `--state` doesn't
remember pins.

- **The pin stays with the path,** which needn't exist yet. A folder that's made or moved there is
  pinned, and one that's moved away no longer is. The folders above it aren't pinned, so it may take a
  round to find that it has appeared, or that one of those was moved.
- **Pins count toward `--watches`.** If there are more pinned folders than watches, they take all the
  watches, and the rest are polled. `delays` then shows polled folders in a pinned area, so raise
  `--watches` or pin less.
- **An install doesn't take your sources' watches.** One pinned folder takes another's only if it has been
  seen to change in three different seconds since its first scan, and has over twice the other's score.
- **What a watch missed waits for a scan,** which counts toward `--polls`. That's what was already in a
  new folder, and what the kernel dropped in a flood.

## Going on from the last run
With `--state DIR`, each change has a number, and a run begins by telling what has changed since the
last one. If DIR is missing or empty, it starts from the tree as it is. These commands change the file
from above between two runs of a second each:

    rm -rf tmp/state
    timeout 1 tmp/main tmp/demo --state tmp/state > /dev/null
    echo again >> tmp/demo/src/a.c
    timeout 1 tmp/main tmp/demo --state tmp/state

The second run prints these lines, and then its `delays`:

    {"event":"ready","folders":2,"entries":2,"resumed":true}
    {"event":"modified","path":"src/a.c","kind":"file","seq":1}
    {"event":"caught_up","seq":1}

Drop any line whose number you've already had, and you hear of each lasting change once. After a stop
by a signal, or exit 1, nothing is repeated. After any other end, the next run may begin by repeating
the lines that were being written, with their old numbers.

- **Gaps.** A line counts as told once it's wholly written. So lines that a reader left unread in a
  pipe aren't told again, and show as a gap in the numbers. After a gap, search the tree.
- **A power cut.** Each change is synced to DIR before its line is written, so DIR stays usable and no
  number gets a second meaning. The note that a line was told isn't synced, so the last lines may be
  repeated, even if they're over 5 s old or the run had stopped cleanly. Lines that your reader or your
  log hadn't yet stored are lost with it, and show as a gap. On a disk that doesn't keep what it has
  synced, or tears a sector, DIR may be refused as damaged, or go back to earlier numbers.
- **Refusals.** It exits with 2 if DIR is damaged, holds other files, is the top, belongs to another
  top, is in use or can't be written. To start afresh, remove DIR.
- **Inodes.** A disk that gives its files new inode numbers at each mount, as FAT may, has everything
  told as changed.

DIR may be inside the tree, where it's left out. On one machine, 100,000 folders with 300,000 files
took 2 s to resume, and 18 MB in DIR. That grows a few times over with changes, and is then rewritten.

## How it works
The program remembers what it last reported about every name, and a change is only ever a difference
between that and a fresh look (src/entries.stet, src/tree.stet). A kernel event just says where to look.
So it doesn't matter whether a watch or a scan gets there first, since the second finds no difference.
Before a look's news is told, the folders above it are checked, in case one was replaced (src/disk.stet).

That leaves the question of where to look next. A folder is polled until its watch can be relied on, which
is once it has been asked for just before a scan, the path has shown no sign of a move, and the scan has
succeeded. A watch that the folder has before then, such as a pinned folder's early one, is only
provisional. A folder that loses its watch rejoins the rotation at once (src/monitor/watching.stet).

The rounds get most of the scans. The others are extra scans, out of turn, which go to new folders, to
those that are earning a watch or have just lost one, and now and then to watched ones (src/schedule.stet).
The scores decide who has the watches (src/scores.stet).

Each change then becomes a line (src/stream.stet). With `--state`, it's added to a journal before its line
is written, and marked as told afterward (src/journal.stet). The next run loads the tree from that, and its
inventory finds the differences.

To read the code, start with src/monitor.stet, which has the loop and lists its parts. Each module's tests
are beside it, and the scripts in test/ try the built program. `stet prove` checks the proofs, and
`stet test --scripts` runs all the tests.

## What's proved
Each proof covers one step, and none joins the steps from the disk to the reader. They take the kernel's
answers as they come, and say nothing of a run that panics. Nor do they say how soon anything happens.

That the inventory finds every folder, and with `--state` tells all that changed since the last run, is
only tested.

- **Watches.** The kernel is asked for a watch only while fewer than `--watches` are counted, and
  each is counted until the kernel has been told to remove it.
- **Scans.** After the inventory, no more than `--polls` scans begin in any second, and nothing else
  lists a folder. A scan lists its one folder at most twice.
- **Coverage.** Every folder that has been found, and not reported as removed, has a watch or is polled.
  No other folder does. That its watch is on the right folder is only tested.
- **Rounds.** A round begins with every polled folder in it. Each gets one turn, and is scanned then if
  it's still polled. Other work can add at most a third to a round's number of scans. Once a round is
  over and a second old, the next scan begins another. That the scans keep coming is only tested.
- **Switching.** After the inventory, a folder stops being polled only if it got a watch just before a
  scan, a check of its path then found no sign of a move, and that scan didn't fail. A watch is given up
  once it's known to have ended, or its folder is found to be unreadable. When it hears that the kernel's
  queue has overflowed, every folder is polled again. A name that a watch mentions is kept until it's
  looked at, unless it's skipped. That the look comes, that the check sees a move, and that the kernel's
  events are read rightly, is only tested.
- **Pins.** After `ready`, the step that gives a folder a watch takes one from a pinned folder only if that
  was found to have left its path, or the taker is pinned too and has three busy seconds counted. The
  step that handles an overflow takes none. That those seconds are counted rightly, and that the right
  folders are pinned, get their watches and keep them at all other times, is only tested.
- **Changes.** A scan passes over no name that was known or listed, unless it's left out, the scan fails
  or the folder has gone. What it finds is compared with what was last reported, and is remembered. Each
  difference gets a line with the right path, action and kind, and so does all that was below a folder
  that has gone. No other change gets one. That what it finds is what the disk said is only tested. So
  are the order of a scan's lines, and the `unreadable` line.
- **Output.** Unless the output or a save fails, each of those lines is written once and in order, by
  the time that the program stops. That a signal stops it, and leaves it time to write, is only tested.
- **State.** Each change takes the number after the journal's last. Its line is written only once the
  journal says that it's saved, and it's marked as told only once it's written. DIR counts as empty only
  if it holds nothing but an unfinished save. Allowing for a disk's new device number hides no other
  change. That the journal saves the right things and keeps its count, and that the next run goes on
  from them, is only tested.

## What's only tested
Whatever spans several steps, or depends on time or on the kernel, is only tested. Most tests run on a fake
disk in simulated time. There, model readers follow generated histories, and other tests make a change at
each moment of a switch, fail each call to the disk, cut the power at each write and damage each byte of a
small state. The scripts try the real kernel, with churn, overflowing queues, moves and swaps, 100 kills,
a paused reader and up to 100,000 folders, and have it count the watches and the listings. Unreadable
folders, disks that ignore case and new device numbers are tried only on the fake disk.

- **No change is lost, repeated or made up** from end to end. That covers changes in the middle of a scan,
  folders that are pinned, moved, replaced or removed while in use, and runs that end in any way.
- **The watches go to the right folders.** That covers the scores, how a polled folder earns a watch, how
  the extra scans are shared, that the inventory watches a pinned folder before it lists it, and that a
  folder ends up with a watch that hears it after a move or a swap.
- **Changes come within their delays,** through stalls, floods, moves, switches, slow disks and slow
  saves. The delays are a forecast, which assumes that looks and saves take as long as they lately did,
  that extra scans and the kernel's events don't slow a round by over a third, and that the output is being
  read. NOTES.md says what they leave out.
- **The right things are left out:** skipped names, the log and DIR. That a look sees nothing of what it's
  told to leave out is proved, but not that these are the right files.
- **Runs begin and end as this page says.** That covers the inventory, the exit codes, the refusals and the
  size of DIR, and that a signal waits for a slow reader until it leaves or you press Ctrl-C again.
