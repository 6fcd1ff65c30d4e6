# Reviews

## 2027-01-06
Tried on the real kernel: 17 ways to name the top, odd names, extreme dates and options, hard links,
200,000 files in one folder, a move of 60,000 folders under 40,000 watches, 3,000 levels, floods,
running out of file handles, a stuck reader, and output written into the tree. Tried only on the
fake disk: a disk that ignores case, and a failing inotify handle. Not tried: mounts, NFS, memory
maps, and real permissions, since the review ran as root.

### Bugs, worst first
Each has been mended, and the commits say how.

| Input | The right answer | What it did |
|-|-|-|
| `--polls 20`, ten new folders a second, and a write through a hard link to a file in a watched folder | A line, by rule 3 | Nothing while the folders kept coming (100 s) |
| `--polls 4000` on 20,000 folders, while two others of 20,000 files are rewritten | Rounds go on "however busy the others are" | A quiet area took 25 s, with 7 s promised |
| The top is a link that's switched, or its parent is moved, or it's removed while in use | The removals within the delay, and exit 1 | Promised 87 ms, and was silent for 59 s |
| `--area-depth 2`, and a polled folder above a watched area is moved | The removals within the delay, by rule 7 | Took 18.6 s, with 88 ms promised |
| three is renamed to THREE in a watched folder, on a disk that ignores case | A removal and a creation | Showed both names for a minute |
| The inotify handle fails while lines are held | Those lines, and exit 3 | Dropped them |

### For the owner to decide
The owner has since had 1, 4 and 7 mended, and let the rest stand. NOTES.md has today's rules.

1. **A busy folder can stay polled.** It earns at most a point for each scan, while a watched one earns
   one a second. With one watch, rounds of 5 s and `--half-life 6s`, a log written every 3 s kept the
   watch for all of 90 s from a folder written four times a second. The defaults have that ratio at
   50,000 folders. Scanning a changed folder again soon would cure it, at a cost in extra scans.
2. **A flood still outruns the forecast.** In the flood above, the quiet area now takes 8.6 s with 7.2 s
   promised. A watched area took 1.3 s with 228 ms promised. A true promise would have to be far higher.
3. **A write through a hard link takes up to a minute in a watched folder:** 59 s, where the delay is
   under 0.1 s. Folders with such files could be polled as well.
4. **A signal loses the lines that a stuck reader doesn't take in 5 s:** about 3,700 of 5,000. The exit
   is the same as for a clean stop, though standard error says so. It could wait for ever instead.
5. **A scan can list its folder twice for one payment.** It could be charged for both.
6. **Time grows with the square of the depth.** A chain of 3,000 folders took 83 s to list, since each
   is opened from the top. Keeping handles would cure it, but would stop disks from being unmounted.
7. **Output written into the tree reports itself for ever,** at about 25 lines a second, unless it's
   named by `--skip`. It could be left out unasked.
