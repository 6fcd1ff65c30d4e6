# Notes
README.md explains the words that are used here.

## Rules that must always hold
1. It never holds more kernel watches than I allowed, not even for a moment.
2. It never scans more folders in a second than I allowed.
3. No lasting change is lost, even while its folder switches between watching and polling.
4. No change is reported twice, apart from the lines that rule 10 lets a run repeat. No removal is
   reported that didn't happen.
5. Every unwatched folder gets one turn in each round, however many others are busy, and however busy.
6. The watches follow my work: a busy folder gets one, and an idle folder gives its own up. A folder
   that I keep working in takes the watch of a much quieter one, even if a round outlasts the half-life.
   It gets its watch as quickly whether or not it was moved. But when a folder can't be scanned often
   enough to win a watch, the rounds keep their share.
7. Pins come before rule 6. A pinned folder needn't earn a watch that no other pinned one has, and the
   others compete for what's left. It never loses its watch to one that isn't pinned, however busy that
   is, or to one that's merely new. Pinning changes how soon I hear of a lasting change, and never whether.
8. A change that I made before a report comes within its area's delay, which is forecast from the work
   seen so far and covers any time spent on saving. That's unless a sudden flood outruns it, or it's
   among what a delay leaves out (see Delays).
9. A signal loses no change that was already found, unless my reader leaves or I press Ctrl-C again.
10. With `--state DIR`, however my runs end, if I drop lines whose numbers I've already had, I hear of each
    lasting change exactly once, even one made while it was stopped. The numbers begin at 1 and rise by
    one, and a number always stands for the same line. After a clean stop by a signal, or exit 1, the next
    run repeats nothing. After any other end it may begin by repeating lines in order, and only those of
    the last 5 s if my reader was keeping up.
11. It never silently starts afresh over a DIR that it can't use, and leaves such a DIR as it was. DIR
    grows with the tree, and not with the number of changes ever told.

## Other rules

### Changes
- A file is modified when its size, times or inode change, which covers its mode, owner and links.
  Contents are never read. A folder is modified only when its mode or owner changes.
- A folder is reported as created before what's in it, and as removed after. Lines that come from
  different folders are in the order found, which may not be the order in which things happened.
- When a folder is replaced, all that was below it is told as removed, even what's moved into the new
  one. A name that's made after that is told once, as created, after the new folders above it.
- If the top is removed, moved or replaced, all that was in it is reported as removed before the exit.
  That goes by the path that I gave, so it covers a link that's switched, and `.` follows a move.
- Links below the top aren't followed. Mounts are entered.
- What was in a folder that can't be read isn't counted in `ready`, and isn't told as removed, even if
  it's newly skipped.
- On a disk that ignores case, a rename of case alone may show the old name as modified before it's
  removed. In a flood, the removal may wait for the folder's next scan.
- In a path, a byte that isn't UTF-8 is written as the character U+10FE00 plus that byte.
- The log and DIR are told apart by device and inode, so the log's hard links are left out too, but not a
  symbolic link to it. If /dev/stdout can't be examined, as with no /proc, there's no log.

### Scans
- A scan counts once toward `--polls`, whatever its folder's size, and even if it lists that twice.
- Rounds begin at least a second apart. A folder that joins during a round has its turn in the next.
- A new folder, or one that's about to get or has just lost a watch, is hurried: it has an extra scan.
- Watched folders are scanned about once a minute, if the allowance is enough. That finds what the kernel
  doesn't report, such as a write through a memory map, another hard link or NFS.
- Scans are shared by one in four. While a round is under way, extra scans get at most that, and about a
  quarter of the time. Watched folders get at least that share of the extra scans. Trials and retries get
  at least that share of the rest, and no more while a hurried folder is waiting. Of the hurried folders,
  pinned ones go first, and leave that share to the others.

### Watches
- At the start a folder has one point, dated by its newest file. A new or moved folder has one point.
- A polled folder takes a free watch, or the lowest-scoring folder's if its own score is over twice that.
- A polled folder that's seen to change goes on trial for a watch, if there's one that it could win. It
  has an extra scan a second after each point, and then after 2 s, 4 s and so on. The trial ends when the
  folder has been quiet for too long to win, which is at most a half-life, or a second if that's more. The
  oldest trial that's due goes first.
- If the system refuses a watch, the folder is polled, and the system is asked again within a minute.
- A watch is in doubt if a folder on its path, and that one's parent, both changed from 20 ms before it
  was asked for, since that's how a move looks. On a disk that keeps whole seconds it's `--settle`. It's
  asked for again at each scan, and has an extra scan for a retry after 0.1 s, 0.2 s and so on. With
  watches, a run waits 20 ms before its inventory.
- If the kernel's queue overflows, pinned folders keep their watches and are scanned again. All the
  other watches are dropped, and then earned again by scans.
- If a mount gives a folder two paths, just one has the watch, and that's a pinned one if either is.

### Pins
- A pin is compared with the names as they're listed, even on a disk that ignores case. Doubled slashes
  and `.` are dropped from it.
- A pinned folder takes a free watch, or else that of the lowest-scoring folder that isn't pinned. If it
  has to wait, it gets the next that comes free. While it can't be read, or the system refuses it, it's
  polled. With more pinned folders than watches, they're shared out by the starting scores before `ready`.
  The three seconds that one then needs to take another's are three points, earned at any time after its
  first whole scan of the run.

### Delays
- A delay counts from when a change was made, so it grows while the program is held up or behind.
- A delay leaves out unreadable folders, and what's in a new folder that hasn't been found yet, since each
  level waits for its own scan. A watched folder's also leaves out what the kernel doesn't report or drops.
- A folder whose watch is provisional, because it's in doubt or the folder is pinned and still waits for
  its scan, counts as watched, with the delay of a polled one.
- A watch isn't told when a folder above it is moved, or when its own is removed while in use. So an area
  with a watch has at least the delay of each folder between it and the top, and an empty watched folder
  in a polled one has at least that one's. If `--pin` names the empty folder, it's checked about four
  times a second, which isn't a scan, and directly below the top its delay allows for those checks in
  place of the top's turn.

### State
- A resumed run prints `ready`, any lines that it repeats, the differences, any `unreadable` lines and
  then `caught_up`. `unreadable` has no number, and each run says it afresh. Scores start afresh too.
- Between runs, a name that's newly skipped is removed, and one that's no longer skipped is created.
  The same goes for a file that has become the log, or is no longer the log.
- Between runs, device numbers aren't compared. Nor is the top's own inode, so a top that was replaced
  while it was stopped is compared by what's in it. But a top that's named by a link is known by where
  that leads, so once the link is switched, DIR is refused.
- DIR is made with any missing folders above it. It holds `watchbudget.state`, which only its owner can
  read and every start rewrites, and for a moment `watchbudget.state.new`. One of those that a kill has
  left doesn't count as another file.
- A top that's moved takes along a DIR that's inside it. That DIR can't be written, as when it's removed
  with the top, is noticed at the next save that needs it. The exit is then 3, and the changes that
  couldn't be saved aren't told.
- After a save, lines are held for as long as it took, up to a second, so that the rounds go on.

### Signals
- After a signal, what was found is written in whole lines. The program ends by that signal even if the
  reader leaves, but with `--state` a failure still exits with 3, so that it doesn't look like a clean stop.
  A further Ctrl-C ends it at once, if that's 200 ms or more after the signal. A further SIGTERM or SIGHUP
  doesn't.
