# Reviews

## 2027-01-06
Tried on the real kernel: 17 ways to name the top, odd names, extreme dates and options, hard links,
200,000 files in one folder, a move of 60,000 folders under 40,000 watches, 3,000 levels, floods,
running out of file handles, a stuck reader, and output written into the tree. Tried only on the
fake disk: a disk that ignores case, and a failing inotify handle. Not tried: mounts, NFS, memory
maps, and real permissions, since the review ran as root.

### Bugs, worst first
Each has been mended, and the commits say how.

| Input | The right answer | What it did |
|-|-|-|
| `--polls 20`, ten new folders a second, and a write through a hard link to a file in a watched folder | A line, by rule 3 | Nothing while the folders kept coming (100 s) |
| `--polls 4000` on 20,000 folders, while two others of 20,000 files are rewritten | Rounds go on "however busy the others are" | A quiet area took 25 s, with 7 s promised |
| The top is a link that's switched, or its parent is moved, or it's removed while in use | The removals within the delay, and exit 1 | Promised 87 ms, and was silent for 59 s |
| `--area-depth 2`, and a polled folder above a watched area is moved | The removals within the delay, by rule 7 | Took 18.6 s, with 88 ms promised |
| three is renamed to THREE in a watched folder, on a disk that ignores case | A removal and a creation | Showed both names for a minute |
| The inotify handle fails while lines are held | Those lines, and exit 3 | Dropped them |

### For the owner to decide
The owner has since had 1, 4 and 7 mended, and let the rest stand. NOTES.md has today's rules.

1. **A busy folder can stay polled.** It earns at most a point for each scan, while a watched one earns
   one a second. With one watch, rounds of 5 s and `--half-life 6s`, a log written every 3 s kept the
   watch for all of 90 s from a folder written four times a second. The defaults have that ratio at
   50,000 folders. Scanning a changed folder again soon would cure it, at a cost in extra scans.
2. **A flood still outruns the forecast.** In the flood above, the quiet area now takes 8.6 s with 7.2 s
   promised. A watched area took 1.3 s with 228 ms promised. A true promise would have to be far higher.
3. **A write through a hard link takes up to a minute in a watched folder:** 59 s, where the delay is
   under 0.1 s. Folders with such files could be polled as well.
4. **A signal loses the lines that a stuck reader doesn't take in 5 s:** about 3,700 of 5,000. The exit
   is the same as for a clean stop, though standard error says so. It could wait for ever instead.
5. **A scan can list its folder twice for one payment.** It could be charged for both.
6. **Time grows with the square of the depth.** A chain of 3,000 folders took 83 s to list, since each
   is opened from the top. Keeping handles would cure it, but would stop disks from being unmounted.
7. **Output written into the tree reports itself for ever,** at about 25 lines a second, unless it's
   named by `--skip`. It could be left out unasked.

## 2027-01-07
Mostly `--state` and `--pin`, on the real kernel. About 11,000 runs of random churn had renames, swaps,
links, pins, kills, restarts and real permissions, with a reader that checked every line and number.
Also tried: 15 odd pins, 20 ways to name DIR, extreme dates in the state, a state that's cut short,
read-only, too large or replaced in use, signals in the inventory, `nohup`, a closed output, a flood
beside a pin, resuming with 800,400 changes, removing 100,000 pinned folders, and the delays on 300,000.
Not tried: mounts, NFS, a power cut and the system's own watch limit.

### Bugs
It had one, which has since been mended. It took a narrow race, and the changes were late and not lost.

1. **A watch can land on the wrong folder and stay there, while `delays` promises 87 ms.**
   - **Input.** Make the folders `t/a/0` to `t/a/199` and `other/0` to `other/199`, and run
     `watchbudget t --report-every 1s`. From `ready`, swap `t/a` with `other` (`renameat2` with
     `RENAME_EXCHANGE`) and swap them back 30 µs later. Do that 300 times, 0.5 ms apart, and wait 2.5 s.
     Find an N for which /proc/PID/fdinfo has the inode of `other/N`, and make a file in `t/a/N`.
   - **The right answer.** `created` within the area's delay, by rule 7. The tree is quiet by then, the
     folder isn't new, and it's an ordinary write.
   - **What it did.** It took 57 s, and a second file made after that took 60 s, so it doesn't heal.
     `delays` had 201 watched, 0 polled and 87 ms for `a`.
   - **How often.** 17 runs of 20 had such a watch, 9 of 20 with `--pin a`, and 6 of 20 with just 20
     swaps, 2 ms apart. None of 80 did when each swap lasted 0.5 ms or more. One run of the random
     churn left two new folders untold for the 12 s that it waited, which is probably the same bug.

### For the owner to decide
README.md or NOTES.md allows or names most of these. The owner has since had 1 and 2 mended, and let
the rest stand.

1. **An install inside a pin takes the watches from the sources.** With `--pin app` and the defaults, in
   a tree of 20,000 folders, 3,000 folders were made in `app/node_modules`. Edits in `app/src`, idle for
   an hour, then took 12 s and 24 s. It's NOTES.md's open question. `--skip` avoids it, and a warning on
   standard error would say when that's needed.
2. **A pinned folder that's replaced while in use looks watched, and isn't.** With `--pin work --polls 20`
   and 506 folders, `work` was held open, emptied, and 0.5 s later removed and made again. A file there
   took 21 s, while `work` showed 1 watched and 88 ms. The folders above a pin could be watched too.
3. **A pinned folder that's unreadable for a moment waits for the round.** In that tree, one was made with
   mode 0 and opened up 0.5 s later. A file in it took 25 s. Its change of mode could hurry its scan.
4. **A pin can make a change slower.** A write through a memory map took 1 s in a polled folder, and 58 s
   once that was pinned. README.md gives this limit only for hard links, and NOTES.md adds NFS.
5. **A state file that's replaced in use isn't noticed.** With an older copy put in its place, the run told
   the next change and stopped cleanly. The next run refused DIR as damaged. It could exit with 3 at once.
6. **Ctrl-C on a whole pipeline looks like a clean stop.** With a backlog, and a reader that left just after
   the signal, it ended by SIGINT. The reader's last whole line was 1,695 of 5,001, and the next run began
   at 3,374. README.md names the gap, but the exit doesn't show it.
7. **Two runs that each keep their DIR in the same tree report each other for ever,** at about 15 lines a
   second each, unless `--skip` names the other's DIR.
8. **A huge report outlasts its own forecast.** With 300,000 folders and `--area-depth 2`, `delays` is 25 MB.
   Pinned edits made just before one took up to 324 ms, with 102 ms promised. Some of that was the reader.
9. **The churn brought a message about package.stet on standard error,** which began "A link that points
   outside its folder was denied". No change was missed, but a user can't act on it.

## 2027-01-07, second review
Looked where the first didn't, on the real kernel: 388 runs that each had one system call fail, 276 odd
names, 15 ways to change a file, a moved working folder, paths of 10,000 bytes, the mounts below /dev,
eight runs started at once on one DIR, and output to a terminal, a socket, a non-blocking pipe and a
full or closed file. Five minutes of churn gave 885,000 lines in 4 MB of memory. None of these lost a
change. The system's watch limit was imitated by refusing the call, and pins and recovery were right.
Not tried: making or removing a mount, NFS and a power cut.

### Bugs, worst first
In each, the changes are late and not lost. The first has since been mended, as has the first review's.
The owner has let the second stand, with the findings below, and README.md gives it as a limit.

1. **Moving the folder that I'm working in costs it its watch for a minute or more, however busy it is.**
   - **Input.** `t` has 100,000 folders with an old file in each, and the new files `new/x` and
     `old/pkg/src/f`. So `new` and `src` start with watches, and `old` and `pkg` don't. Run
     `watchbudget t`. Run `mv t/old/pkg t/new/pkg` 3 s after `ready`, and from 1 s after that, write
     to `new/pkg/src/f` four times a second.
   - **The right answer.** `src` gets a watch, by rule 6, since it's new and busy, and nearly all the
     watches are on idle folders. If `f` is old, so that `src` had no watch before the move, that's
     what happens, and each write is told at once.
   - **What it did.** It told the move within 1 s, and then none of the writes until 102 s. `delays`
     did show the folder as polled. With 2,000 folders and `--watches 10 --polls 100`, scans found
     it changed at 19 s and 40 s, and it still had no watch until 60 s. NOTES.md allows a minute if
     the system refuses a watch, but the system had plenty. `--pin new` avoids it.
2. **Beside large polled folders, a watched area is often later than its delay, with no flood.**
   - **Input.** `t` has `src`, and ten folders `data/0` to `data/9` of 100,000 files each, which never
     change. Run `watchbudget t --pin src --watches 1 --report-every 100ms`. From 15 s on, make a file
     in `src` about once a second. Compare its wait with a report that was made after it.
   - **The right answer.** `created` within that report's delay for `src`, by rule 7. The load is
     steady, and every folder has been scanned several times.
   - **What it did.** 25 of 58 files were late. The worst took 1,009 ms, and the two reports in that
     time promised 645 ms and 673 ms. With `--report-every 1s`, 22 of 46 were later than the report
     that came while they waited.

### For the owner to decide
1. **Short-lived folders make the delays far too high.** With 500 quiet folders and `--polls 20`, 100
   folders a second were made and removed in a pinned one. The quiet area's delay rose from 34 s to
   261 s and stayed there, while its rounds took about 35 s. It's a true bound, but of little use.
2. **One slow folder holds up all the others, even pinned ones.** With a polled folder that was made to
   take 2 s to list, as a network mount might, each pinned edit took 5 to 6 s. README.md doesn't warn of it.
3. **A watched folder that has grown large brings a stall with no warning.** One gained 437,600 files. At
   its once-a-minute scan, 10 s later, an edit elsewhere took 1.6 s. The report before had said 86 ms.
4. **A reader can get a line that isn't JSON.** A run was killed with its pipe full, and the next one
   wrote to the same pipe, as under a restart loop. The reader got `{"event":"cre{"event":"ready",…`,
   though every change came too. Two runs that shared a pipe tore 19 of 10,006 lines in a burst.
5. **The system's limits aren't explained.** With no inotify handle to be had, it exits with 2 and
   `"inotify": too many files are open`, though it could poll. With no watches to be had, or a path of
   over 4,096 bytes, even a pinned folder is polled, and only `delays` shows it.
