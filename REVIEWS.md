# Reviews

## 2027-01-08, of commit 4d6a195

I ran the built program on real files, as root. Below, segments have 100 bytes, `r` is a required reader and `q` an optional one. Short cases used `"interval": 0.05, "settle": 0.2`.

**Tried, with nothing wrong:** 250 random folders against a plain model of deletions, orders, ways, leftovers and the record. Odd names, pipes, links and folders named like leftovers. Extreme times, segment numbers and settings. Linked folders, a record that's cut short, an empty `status.json`, and `nohup`. test/live.py with the watcher killed about twice a second. A writer that opens a `.part` file millions of times while it's being checked. 50,000 segments with as many leftovers and 21 readers (9 s to clear and free), and a record of 500,000 lines (1 s).

**Not tried:** running as another user, a network disk, a disk that's really full, and a power cut.

### Bugs, worst first

**1. A required reader that reports runs and steps back loses the segments that it needs.**
- Input: segments 1 to 7, and two required readers, `r` at `1-6:50` and `slow` at `2:0`. `r` goes back to segment 3. It keeps its last run in the line, as README.md says to, and writes `1-6:50 3-3:0` twice, whole. Then `slow` reports `7:0`.
- Right: 3 to 7 stay, as they do if `r` writes just `3:0`. SPEC.md says that what a required reader needs is never deleted, and NOTES.md that an earlier position is believed. Neither they nor README.md ask for runs in rising order.
- Seen: "r hasn't advanced: its progress file is torn", `status` keeps `r` at `6:50`, and 3, 4 and 5 are deleted. A test expects `9:0 8:0` to be refused, so the refusal may be meant, but a reader's author can't know of it.

**2. A rename during a listing inflates the telescope's speed, and a reader that's keeping up is made to skip.**
- Input: default timing, 20,000 segments of 2 MB, and an allowance of 20,002. The telescope writes 100 kB/s to `N.seg.part`, and renames each at 2 MB. `r` is at the head. `q` starts at `1:0` and reads 105 kB/s. From 80 s on, each rename comes 3, 8 or 16 ms after the watcher begins to read the folder (by inotify's `IN_ACCESS`).
- Right: about 100 kB/s, and no skip, since the space lasts (NOTES.md, rule 5). That's what happens if the renames come between rounds.
- Seen: in each of the three runs, some renames added 33 kB/s to the speed, which reached 194 kB/s in one. `q` got 1, 5 and 6 orders in 190 s, and `missed` printed gaps such as `q 10:1922689 15:0`. It needs no timing: in a folder of 20,000 files, one of 38 untimed renames raised the speed for a whole `window`. For the round before, `used_bytes` leaves that segment out.

**3. The record leaves out a skipped segment that was still under its `.part` name.**
- Input: segments 3, 4, 6 and 7, with `5.seg.part` still open. The allowance is 250B, `r` is at `7:0` and `q` at `1-4:100`. `q` is told to skip to 7. Then `5.seg.part` is closed and renamed to `5.seg`, and `q` reports `1-4:100 7-7:10`.
- Right: `q 5:0 7:0`. The order took `q` past 5, whose data was on the disk, and the record has to have all that it missed (rule 4). NOTES.md expects numbers only to rise, but doesn't say that segments have to be completed in order.
- Seen: `5.seg` is deleted with no warning, and `missed` prints `q 6:0 7:0`.

**4. The forecast says that the space lasts, right up to when it runs out, if the readers keep pace.**
- Input: default timing, and an allowance of 4MB. The telescope writes 100 kB/s in segments of 100 kB, and `r` is always at the head. A stray `999.seg` keeps any of them from being freed, as NOTES.md says.
- Right: "runs out in" about 35 s at 5 s, counting down. SPEC.md has the watcher predict when the allowance will be exhausted, and it knows that these segments are kept.
- Seen: "The space lasts at these speeds" at every look, up to 3.9 MB, and then "The space has run out". The same happens with no stray file, and so with no earlier warning, with 3 MB segments in an allowance of 3.3MB, for every segment.

**5. Leftovers that can't be deleted hold up a skip for minutes if standard error isn't being read.**
- Input: `"clear_after": 60`, 3,000 old, empty, immutable `.part` files, and three segments in an allowance of 250B, with `q` in the first and `r` in the last. Standard error is a pipe that nobody reads.
- Right: `q`'s order comes at once. The ticket and README.md say that such a leftover holds nothing up, and NOTES.md that the watcher goes on if its output isn't read.
- Seen: the order came after 112 s, against 0.5 s with standard error thrown away.

### Gaps for the owner to decide

README.md or NOTES.md names each of these, and I saw each happen.

- **A `.part` file that the telescope will come back to can be cleared.** With `"clear_after": 1`, a writer that closed `7.seg.part` for 1.5 s lost its first 100 bytes, and `7.seg` ended up with only the last 10. And an old file that's moved in as `8.seg.part` goes in the next round, without settling, so it can't then be renamed.
- **Segments from a reset counter are kept only until a higher number is written.** With `r` at `102:100`, a new `1.seg` and `2.seg` were kept, and then deleted unread when `103.seg` came.
- **Setting the clock back pins the older segments.** Six that were dated an hour ahead stayed, though the telescope wrote again and everyone had finished five. The folder was at twice its allowance, and `q` lost newer data. NOTES.md says that they stay only "until the telescope writes there again".
- **Two append-only segments in a row switch skipping off,** though others could be freed. The folder stayed over its allowance, with a warning.
- **With holes in the numbering, `stretches` reports data that was never read.** A stalled reader among segments 1000, 2000 and so on got `q 1001:0 2000:0 999`.
- Already accepted by the owner: a restart believes a report that was refused (8 segments were deleted unread), and an order from an earlier numbering comes back.

## 2027-01-08, second review, of commit ad5fae2

The code is the same as above, so those bugs stand and aren't repeated. I ran the built program on real files, as root, with the same names, sizes and short timings.

**Tried, with nothing wrong:** a file name that isn't UTF-8. `segments` relinked during a run, and `progress` made during one. Spellings of sizes, such as `1,5TB` and `500m`. Huge times in `status`. Both outputs in one file, or on a full pipe, socket or terminal, apart from bug 4. 21,000 segments and as many leftovers in 90 s of quick rounds, with no leak of open files, under 4 MB of memory and one exact gap. Live readers at 0.6 to 1.1 times the telescope's speed, which report every 1 to 15 s, in 22 runs of five minutes. Their speeds were about right until they got an order.

**Not tried:** a real mount, and all that the first review didn't try.

### Bugs, worst first

**1. A reader that's been told to skip is measured as far slower than it is, and then loses more data.**
- Input: default timing, and an allowance of 15MB. The telescope writes 100 kB/s in segments of 500 kB, and `r` is at the head. `q` starts at `1:0`, reads steadily, checks its order as it goes, and reports runs every 10 s. (a) It reads 110 kB/s, and the folder starts with 14.5 MB. (b) It reads 60 kB/s, and the folder starts with 12 MB.
- Right: `status` shows 110 or 60 kB/s, since the runs say just what was read between the reports. In (a), the skips of the first seconds may be needed, but no later one is. `q` is faster than the telescope, so the space lasts (NOTES.md, rule 5).
- Seen in (a): `status` showed 24, 33 and 43 kB/s in the first minute. At 60 s, `q` was sent past another 2.3 MB, and `missed` printed `q 15:227958 20:0`. If it reports every second, it's shown at 110 kB/s and gets no such order.
- Seen in (b): once the skips began, `status` showed 18 to 28 kB/s from 100 s to the end. README.md says to choose a size from that speed, which gives one that's 4 to 7 times too large. Reporting every second isn't always enough: with segments of 100 kB, the speed sank to 30 kB/s in one run and 7 in another.

**2. A skip that's made while the `state` disk is away is carried out, and isn't in the record.**
- Input: segments 1 to 6, an allowance of 600B, `r` at `6:0` and `q` at `1:40`. While the watcher runs, `state` turns into an empty folder, as a mount point does when its disk is detached (I renamed the folders). Segments 7 and 8 are written, and a second later the real `state` comes back.
- Right: `q 1:40 6:0`, or no skip until it can be recorded. The record has to have all that a reader missed (rule 4), and README.md advises a separate disk for `state`.
- Seen: "can't tell q to skip" while it's away. Once it's back, `q` is told to skip to 6, and 1 to 5 are deleted. `missed` prints nothing, and gives no warning. The skip's line is in a new `missed.jsonl` in the empty folder, which the disk would hide.

**3. A reader that's made required is still told to skip, by its old order.**
- Input: segments 1 to 8, an allowance of 700B, `"skip": {"q": "live"}`, `r` at `3:0` and `q` stopped at `1:40`. `q`'s order is 8, and 3 to 7 stay for `r`. The operator makes `q` required, raises the allowance and restarts the watcher. `r` reaches `8:0`. Then `q` starts, and checks its order as README.md says.
- Right: `q` gets 3 to 7. NOTES.md says that a required reader is never told to skip (rule 2), and is "no longer held to its old orders".
- Seen: the watcher keeps 3 to 7 for `q`, but `state/orders/q` still says 8. So `q` goes there, and they're deleted unread. The record does have the gap.

**4. With a damaged line in the record, the watcher never begins if standard error isn't being read.**
- Input: segments 1 to 6, an allowance of 300B, `r` at `6:0` and `q` at `2:40`. `state/missed.jsonl` has a line that's cut short, as after a crash. Standard error is a full pipe, socket or terminal.
- Right: `q`'s order is 4, and 1 to 3 are deleted, as happens without that line. NOTES.md says that the watcher goes on if its error isn't being read. The line is never trimmed, so every later start meets it.
- Seen: no order and no deletion in two minutes, until I read the pipe.

**5. Skipping stays off after the operator deletes the stuck segments.**
- Input: segments 1 to 6, an allowance of 550B, `r` at the head and `q` stalled at `1:40`. 1 and 2 are append-only, so two skips free nothing. The operator answers the warnings with `chattr -a 1.seg 2.seg; rm 1.seg 2.seg`, and the telescope writes 7 to 14.
- Right: skipping begins again. NOTES.md stops it only "until a segment is deleted", and nothing stuck is left.
- Seen: no more orders and no new warning, with 1,200 B in the folder.

### Gaps for the owner to decide

README.md or NOTES.md names the first three. I saw each happen.

- **Segments that are moved to another disk to make room drop out of the record.** With `q` at `1:40`, and 1 to 3 replaced by links that it could still read, `q` was sent to 6 and `missed` printed only `q 4:0 6:0`. If they're moved away and then back after the skip, they're deleted unread, and aren't listed either.
- **One outsize segment can make optional readers lose all that they hold.** With a (sparse) segment of 100 GB, 85 GB free and an allowance of 1TB, `status` said "The space has run out", and `q` was skipped to free 400 B.
- **Segments that are filled ahead of time are skipped and deleted,** with no warning, if there's no required reader. Three of six went.
- **A progress file that's a link out of `progress/` isn't read.** The warning is "access is denied", with advice about package.stet. A `q` that had read everything was told to skip, and went on record as `q 1:0 4:0`. An order file can't be such a link either, nor can `missed.jsonl`. README.md says only that the three folders may be links.
- **If `state/orders` is removed during a run, it isn't made again.** Nobody can be told to skip, and the folder stays over its allowance, with a warning.
- **The watcher won't start if `missed.jsonl` is append-only.** It exits with 1 and "access is denied".

## What has been mended since

Of the first review, bug 1, and bug 4 except for an allowance of barely one segment, which README.md gives as a limit. Of the second, bugs 1, 2 and 3. The others are still open.
