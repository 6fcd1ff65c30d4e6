# watchbudget
Reports the changes in a tree that has more folders than Linux will let you watch. The busiest
folders get the kernel watches that you allow, and the rest are scanned in rotation.

    stet build
    mkdir -p /tmp/demo/src
    (sleep 1; echo hello > /tmp/demo/src/a.c) &
    tmp/main /tmp/demo --watches 100 --polls 500

It prints lines of JSON like these until you press Ctrl-C:

    {"event":"ready","folders":2,"entries":1}
    {"event":"delays","round":1,"watches":1,"areas":[{"area":".","worst_delay_ms":71,"watched":0,"polled":1,"unreadable":0},{"area":"src","worst_delay_ms":86,"watched":1,"polled":0,"unreadable":0}]}
    {"event":"created","path":"src/a.c","kind":"file"}

| Event | Meaning |
|-|-|
| `ready` | The inventory is done, and changes are reported from here on |
| `created`, `modified`, `removed` | A change to `path`. A rename is a removal and a creation, of all that's inside too |
| `unreadable` | Some or all of the folder at `path` can't be read, for `reason`. Its changes follow when it can |
| `delays` | For each area, the longest that a change made there so far may take to be reported |

| Option | Default | Meaning |
|-|-|-|
| `--watches N` | 1000 | The most kernel watches to hold. 0 only polls |
| `--polls N` | 1000 | The most folders to scan in any second, after the inventory |
| `--half-life DURATION` | 1m | How long an idle folder takes to lose half its score |
| `--report-every DURATION` | 10s | How often `delays` is printed |
| `--area-depth N` | 1 | How many levels below the top an area begins |
| `--settle DURATION` | 20ms | How long events are gathered, and then lines held. Use 2s on a disk with coarse times, such as FAT |
| `--skip NAME` | | Leaves out everything with this name, such as `.git` or a log of this output. It can be repeated |

It exits with 1 if the top folder goes away, 2 if it can't start, 3 if its output or its inotify
handle fails, and 141 if its reader leaves. On one machine, 300,000 folders with 1.2 million files
took 7 s to list and 380 MB to hold, and polling them at the default rate took 5% of a core.

## How it works
A change is only ever a difference between a fresh look at a name and what was last reported about
it (src/entries.stet). A kernel event just says where to look, so it doesn't matter whether a watch
or a scan gets there first. A folder gets its watch just before a scan, and rejoins the rotation as
soon as it loses it. src/monitor.stet has the loop that ties this together.

## What's proved
- **Watches.** The kernel is asked for a watch only while fewer than the allowance are counted, and
  each is counted until the kernel has been told to remove it. No other module can reach the watches.
- **Scans.** The pacer grants no more scans in any second than the allowance, and the loop pays it
  for each scan that it starts.
- **Rounds.** A round begins with every polled folder in it, passes none over that's still polled,
  and gives none a second turn. Each scan brings its end closer, and no other work puts it off.
- **Changes.** Comparing one name with what was last reported accounts for all that differs, and the
  same finding is no change the second time.

## What's only tested
- That no change is lost or repeated from end to end. This takes in reading the disk, following
  folders that come and go, switching between watching and polling, and keeping every unwatched
  folder in the rotation. A model reader follows generated histories on a fake disk, and
  test/kernel.py does the like with the real kernel, an overflowing queue and 50,000 folders.
- The scores, and which folders get the watches.
- The delays. They're a forecast, which assumes that scans take as long as they last did and that
  the output is being read. NOTES.md says what they leave out.
