# Notes

## Open questions
SPEC.md is silent on these, so this is what was decided.
- **What is the polling allowance counted in?** Folder scans per second, whatever a folder's size.
  It pays for every scan but those of the first inventory, which runs at full speed because no
  change can be told until it's done.
- **What is an area?** Each folder directly below the top, with all that's in it. The top's own
  entries are the area `.`.
- **What is a lasting change?** A difference in a name's metadata that's still there when the name
  is next looked at. Several changes between two looks are reported as one.
- **Does anything last from one run to the next?** No. Changes are reported from the `ready` line on.

## Rules that must always hold
1. It never holds more kernel watches than I allowed, not even for a moment.
2. It never scans more folders in a second than I allowed.
3. No lasting change is lost, even while its folder switches between watching and polling.
4. No change is reported twice.
5. Every unwatched folder gets one turn in each round, however busy the others are.
6. The watches follow my work: a busy folder gets one, and an idle folder gives its own up.
7. A change that I made before a report reaches me within the delay that it gives for that area.
