# Notes

## Open questions
None.

## Rules that must always hold
1. It never holds more kernel watches than I allowed, not even for a moment.
2. It never scans more folders in a second than I allowed.
3. No lasting change is lost, even while its folder switches between watching and polling.
4. No change is reported twice, apart from the lines that rule 10 lets a run repeat. No removal is
   reported that didn't happen.
5. Every unwatched folder gets one turn in each round, however many others are busy, and however busy.
6. The watches follow my work: a busy folder gets one, and an idle folder gives its own up. A folder
   that I keep working in takes the watch of a much quieter one, even if a round outlasts the half-life.
   It gets its watch as quickly whether or not it was moved. But when a folder can't be scanned often
   enough to win a watch, the rounds keep their share. And pins come first: a pinned folder needn't earn
   a watch that no other pinned one has, and the others compete for what's left.
7. A report forecasts how long a change that I made before it will take to reach me, for each area, from
   the work seen so far. The change comes within that delay, unless a sudden flood outruns it, or it's
   in a new folder that hasn't been found yet. The delays cover any time spent on saving.
8. A signal loses no change that was already found, unless my reader leaves or I press Ctrl-C again.
9. With `--state DIR`, however my runs end, if I drop lines whose numbers I've already had, I hear of
   each lasting change exactly once, even one made while it was stopped.
10. The numbers begin at 1 and rise by one, and a number always stands for the same line. After a clean
    stop by a signal, or exit 1, the next run repeats nothing. After any other end it may begin by
    repeating lines in order, and only those of the last 5 s if my reader was keeping up.
11. It never silently starts afresh over a state that it can't use. It leaves such a DIR as it was.
12. DIR grows with the tree, and not with the number of changes ever told.
13. A pinned folder never loses its watch to one that isn't pinned, however busy that is, or to one
    that's merely new.
14. Pinning changes how soon I hear of a lasting change, and never whether I do.

## Other rules
- The polling allowance is counted in folder scans a second, whatever a folder's size. It pays for
  every scan but those of the first inventory. A scan that has to list its folder twice is one scan.
- An area is a folder directly below the top, or at `--area-depth`, with all that's in it. The top's
  own entries are the area `.`.
- A lasting change is a difference in a name's metadata that's still there when the name is next looked
  at. Several changes between two looks are reported as one.
- Without `--state`, nothing lasts from one run to the next. Changes are reported from `ready` on.
- A resumed run prints `ready`, any lines that it repeats, the differences, any `unreadable` lines and
  then `caught_up`. `unreadable` has no number, and each run says it afresh.
- Between runs, a name that's newly skipped is removed, and one that's no longer skipped is created.
  The same goes for a file that has become the log, or is no longer the log. Scores start afresh.
- What was in a folder that can't be read isn't counted in `ready`, and isn't told as removed, even
  if it's newly skipped. Its changes follow when it can be read.
- Between runs, device numbers aren't compared. Nor is the top's own inode, so a top that was replaced
  while it was stopped is compared by what's in it.
- A top that's named by a link is known by where it leads, so once the link is switched, DIR is refused.
- If DIR is removed along with the top, the exit is 3, and the removals that couldn't be saved aren't
  told. A top that's moved takes DIR along.
- DIR is told apart by its device and inode, as the log is. Missing folders above it are made too.
- DIR holds `watchbudget.state`, which only its owner can read, and for a moment `watchbudget.state.new`.
  One of those that a kill has left doesn't count as another file. Every start rewrites the state.
- That DIR can't be written is noticed at the next save that needs it. With `--state`, a failure that
  comes after a signal still exits with 3, so that it doesn't look like a clean stop.
- After a save, lines are held for as long as it took, up to a second, so that the rounds go on.
- A pin is compared with the names as they're listed, even on a disk that ignores case. Doubled slashes
  and `.` are dropped from it. The folders above it aren't pinned.
- A pinned folder gets its watch in the inventory, or when it's found, without waiting for a scan. It
  takes a free one, or else that of the lowest-scoring folder that isn't pinned. If it has to wait, it
  gets the next that comes free. While it can't be read, or the system refuses it, it's polled.
- With more pinned folders than watches, they're shared out by the starting scores before `ready`. The
  three seconds that one then needs to take another's watch are three points, earned at any time after
  its first whole scan of the run.
- If a mount gives a folder two paths, just one has the watch, and that's a pinned one if either is.
- A pinned folder that has its watch but hasn't had its scan counts as watched, with the delay of a
  polled folder.
- A folder earns a point for each second in which it's seen to change. At the start it has one point,
  dated by its newest file. A new folder has one point.
- A polled folder takes a free watch, or the lowest-scoring folder's if its own score is over twice that.
  A folder that has been moved counts as new.
- A polled folder that's seen to change goes on trial for a watch. It has an extra scan a second after
  each point, and then after 2 s, 4 s and so on. The trial ends when the folder has been quiet for too
  long to win, which is at most a half-life, or a second if that's more. With no watch that it
  could win, there's none.
- The oldest trial that's due goes first. Trials get at least one in four of the extra scans that
  watched folders leave, and no more while a new folder is waiting.
- Rounds begin at least a second apart. A folder that joins during a round has its turn in the next.
- A new folder, or one that's about to get or has just lost a watch, has an extra scan out of turn.
  While a round is under way, extra scans get at most one in four, and about a quarter of the time.
  Pinned folders go first, but leave the others one in four of those scans.
- Watched folders are scanned about once a minute too, if the allowance is enough. They get at least
  one extra scan in four. That finds what the kernel doesn't report, such as a write through a memory
  map, another hard link or NFS.
- If the system refuses a watch, the folder is polled, and the system is asked again within a minute.
- A watch is in doubt if a folder on its path, and that one's parent, both changed from 20 ms before it
  was asked for, since that's how a move looks. On a disk that keeps whole seconds it's `--settle`. The
  folder then counts as watched, with the delay of a polled one. It's asked for again at each scan, and
  has an extra one after 0.1 s, 0.2 s and so on. With watches, a run waits 20 ms before its inventory.
- If the kernel's queue overflows, pinned folders keep their watches and are scanned again. All the
  other watches are dropped, and then earned again by scans.
- A delay counts from when a change was made, so it grows while the program is held up or behind.
- An area with a watch has at least the delay of each folder between it and the top, since its
  watches aren't told when one of those is moved.
- A watch isn't told when its folder is removed while in use. So an empty watched folder in a polled one
  has at least that one's delay. If `--pin` names it, it's checked about four times a second, which isn't
  a scan, and directly below the top its delay allows for those checks in place of the top's turn.
- A delay leaves out unreadable folders, which are counted apart, and what's in a new folder that
  hasn't been found yet, since each level waits for its own scan. A watched folder's delay also
  leaves out what the kernel doesn't report or drops.
- A file is modified when its size, times or inode change, which covers its mode, owner and links.
  Contents are never read. A folder is modified only when its mode or owner changes.
- A folder is reported as created before what's in it, and as removed after. Lines that come from
  different folders are in the order found, which may not be the order in which things happened.
- When a folder is replaced, all that was below it is told as removed, even what's moved into the new
  one. A name that's made after that is told once, as created, after the new folders above it.
- On a disk that ignores case, a rename of case alone may show the old name as modified before it's
  removed. In a flood, the removal may wait for the folder's next scan.
- The log is told apart by its device and inode, so its hard links are left out too, but not a
  symbolic link to it. If /dev/stdout can't be examined, as with no /proc, nothing is left out.
- Links below the top aren't followed. Mounts are entered.
- In a path, a byte that isn't UTF-8 is written as the character U+10FE00 plus that byte.
- If the top is removed, moved or replaced, all that was in it is reported as removed before the exit.
  That goes by the path that I gave, so it covers a link that's switched, and `.` follows a move.
- After SIGINT, SIGTERM or SIGHUP, the changes that were already found are written in whole lines,
  however long the reader takes. Then the program ends by that signal, as it does if the reader leaves.
  A further Ctrl-C ends it at once, if that's 200 ms or more after the signal. A further SIGTERM or
  SIGHUP doesn't.
