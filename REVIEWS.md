# Reviews

## 2027-01-08, of commit 4d6a195

I ran the built program on real files, as root. Below, segments have 100 bytes, `r` is a required reader and `q` an optional one. Short cases used `"interval": 0.05, "settle": 0.2`.

**Tried, with nothing wrong:** 250 random folders against a plain model of deletions, orders, ways, leftovers and the record. Odd names, pipes, links and folders named like leftovers. Extreme times, segment numbers and settings. Linked folders, a record that's cut short, an empty `status.json`, and `nohup`. test/live.py with the watcher killed about twice a second. A writer that opens a `.part` file millions of times while it's being checked. 50,000 segments with as many leftovers and 21 readers (9 s to clear and free), and a record of 500,000 lines (1 s).

**Not tried:** running as another user, a network disk, a disk that's really full, and a power cut.

### Bugs, worst first

**1. A required reader that reports runs and steps back loses the segments that it needs.**
- Input: segments 1 to 7, and two required readers, `r` at `1-6:50` and `slow` at `2:0`. `r` goes back to segment 3. It keeps its last run in the line, as README.md says to, and writes `1-6:50 3-3:0` twice, whole. Then `slow` reports `7:0`.
- Right: 3 to 7 stay, as they do if `r` writes just `3:0`. SPEC.md says that what a required reader needs is never deleted, and NOTES.md that an earlier position is believed. Neither they nor README.md ask for runs in rising order.
- Seen: "r hasn't advanced: its progress file is torn", `status` keeps `r` at `6:50`, and 3, 4 and 5 are deleted. A test expects `9:0 8:0` to be refused, so the refusal may be meant, but a reader's author can't know of it.

**2. A rename during a listing inflates the telescope's speed, and a reader that's keeping up is made to skip.**
- Input: default timing, 20,000 segments of 2 MB, and an allowance of 20,002. The telescope writes 100 kB/s to `N.seg.part`, and renames each at 2 MB. `r` is at the head. `q` starts at `1:0` and reads 105 kB/s. From 80 s on, each rename comes 3, 8 or 16 ms after the watcher begins to read the folder (by inotify's `IN_ACCESS`).
- Right: about 100 kB/s, and no skip, since the space lasts (NOTES.md, rule 5). That's what happens if the renames come between rounds.
- Seen: in each of the three runs, some renames added 33 kB/s to the speed, which reached 194 kB/s in one. `q` got 1, 5 and 6 orders in 190 s, and `missed` printed gaps such as `q 10:1922689 15:0`. It needs no timing: in a folder of 20,000 files, one of 38 untimed renames raised the speed for a whole `window`. For the round before, `used_bytes` leaves that segment out.

**3. The record leaves out a skipped segment that was still under its `.part` name.**
- Input: segments 3, 4, 6 and 7, with `5.seg.part` still open. The allowance is 250B, `r` is at `7:0` and `q` at `1-4:100`. `q` is told to skip to 7. Then `5.seg.part` is closed and renamed to `5.seg`, and `q` reports `1-4:100 7-7:10`.
- Right: `q 5:0 7:0`. The order took `q` past 5, whose data was on the disk, and the record has to have all that it missed (rule 4). NOTES.md expects numbers only to rise, but doesn't say that segments have to be completed in order.
- Seen: `5.seg` is deleted with no warning, and `missed` prints `q 6:0 7:0`.

**4. The forecast says that the space lasts, right up to when it runs out, if the readers keep pace.**
- Input: default timing, and an allowance of 4MB. The telescope writes 100 kB/s in segments of 100 kB, and `r` is always at the head. A stray `999.seg` keeps any of them from being freed, as NOTES.md says.
- Right: "runs out in" about 35 s at 5 s, counting down. SPEC.md has the watcher predict when the allowance will be exhausted, and it knows that these segments are kept.
- Seen: "The space lasts at these speeds" at every look, up to 3.9 MB, and then "The space has run out". The same happens with no stray file, and so with no earlier warning, with 3 MB segments in an allowance of 3.3MB, for every segment.

**5. Leftovers that can't be deleted hold up a skip for minutes if standard error isn't being read.**
- Input: `"clear_after": 60`, 3,000 old, empty, immutable `.part` files, and three segments in an allowance of 250B, with `q` in the first and `r` in the last. Standard error is a pipe that nobody reads.
- Right: `q`'s order comes at once. The ticket and README.md say that such a leftover holds nothing up, and NOTES.md that the watcher goes on if its output isn't read.
- Seen: the order came after 112 s, against 0.5 s with standard error thrown away.

### Gaps for the owner to decide

README.md or NOTES.md names each of these, and I saw each happen.

- **A `.part` file that the telescope will come back to can be cleared.** With `"clear_after": 1`, a writer that closed `7.seg.part` for 1.5 s lost its first 100 bytes, and `7.seg` ended up with only the last 10. And an old file that's moved in as `8.seg.part` goes in the next round, without settling, so it can't then be renamed.
- **Segments from a reset counter are kept only until a higher number is written.** With `r` at `102:100`, a new `1.seg` and `2.seg` were kept, and then deleted unread when `103.seg` came.
- **Setting the clock back pins the older segments.** Six that were dated an hour ahead stayed, though the telescope wrote again and everyone had finished five. The folder was at twice its allowance, and `q` lost newer data. NOTES.md says that they stay only "until the telescope writes there again".
- **Two append-only segments in a row switch skipping off,** though others could be freed. The folder stayed over its allowance, with a warning.
- **With holes in the numbering, `stretches` reports data that was never read.** A stalled reader among segments 1000, 2000 and so on got `q 1001:0 2000:0 999`.
- Already accepted by the owner: a restart believes a report that was refused (8 segments were deleted unread), and an order from an earlier numbering comes back.
