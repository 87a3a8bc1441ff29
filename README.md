# Ahead of the Full Disk

`ahead` watches a telescope's numbered data segments and the progress of the programs that read them. It deletes the segments that everyone has finished, and predicts from both sides' speeds when the storage allowance will run out. If that's soon, it tells optional readers to skip ahead, least important first, and records what each one missed. It runs on Linux.

    ahead watch SITE      follow the telescope and its readers, until SIGTERM, SIGINT or SIGHUP
    ahead status SITE     print the latest speeds and prediction
    ahead missed SITE     list the data that each reader has missed
    ahead stretches SITE  list the unbroken stretches between each reader's gaps

Exit code 2 means a bad command line or bad settings, and 1 any other failure.

## Try it

    stet build -o tmp/ahead

    mkdir -p tmp/site/segments tmp/site/progress
    echo '{"allowance": "3MB", "required": ["imager"], "optional": ["quicklook"]}' > tmp/site/ahead.json
    for n in 1 2 3 4 5 6; do truncate -s 1MB tmp/site/segments/$n.seg; done
    printf '5:0\n5:0\n' > tmp/site/progress/imager
    printf '2:4096\n2:4096\n' > tmp/site/progress/quicklook

    timeout 7 tmp/ahead watch tmp/site
    tmp/ahead missed tmp/site
    tmp/ahead status tmp/site

The watcher deletes segment 1, which both readers have finished. That isn't enough, so it tells quicklook to skip to segment 4, and deletes 2 and 3. `missed` then prints `quicklook 2:4096 4:0`: it missed everything from byte 4096 of segment 2 up to the start of segment 4.

## The site

| In SITE | Written by | |
|-|-|-|
| `ahead.json` | the operator | The settings, which are read at startup |
| `segments/` | the telescope | `1.seg`, `2.seg` and so on. Leading zeros are fine |
| `progress/NAME` | each reader | Its position |
| `state/orders/NAME` | the watcher | The number of the segment that this reader is to skip to |
| `state/missed.jsonl` | the watcher | Every skip with its time and the skipped segments' ends, and any later corrections |
| `state/status.json` | the watcher | The latest round, for monitoring |

Each of the three folders may be a link. It's best to have `state` on another disk than `segments`. If that disk goes away during a run, skips wait until it's back, with a warning.

**A segment folder belongs to one site.** A watcher whose folder is already being watched on this machine, by whatever path, says so and exits with 1 before it deletes or orders anything there. That goes too for a folder that turns up while it runs. The check can't see a watcher on another machine, or a site whose watcher isn't running or has yet to find the folder: whichever comes first has it, and deletes by its own readers alone. The check is an `flock` on the folder, so the telescope and other programs mustn't take one, and the watcher has to be stopped before its disk is unmounted.

| Setting | Default | |
|-|-|-|
| `allowance` | | How much `segments/` may hold, such as `"40TB"` or `"512GiB"`. If the disk has less room, that's the limit |
| `required` | `[]` | The readers that never skip |
| `optional` | `[]` | The others, with the most important first |
| `skip` | `{}` | How far each optional reader skips, as in `{"pulsar": "8GB", "quicklook": "live"}`. See below |
| `prefix`, `suffix` | `""`, `".seg"` | What's around the number in a segment's name |
| `interval` | 1 | Seconds between rounds |
| `lead` | 60 | Readers skip if the space would last for fewer seconds than this, or if there's no room for the telescope's next burst |
| `window` | 60 | Seconds that speeds are averaged over. It should cover several of a reader's reports, and of the telescope's bursts. A new run takes up to this long to notice a slow or stalled reader |
| `settle` | 5 | Seconds that a segment has to stay the same to be finished |
| `trust_settle` | `false` | Whether a segment can be finished when Linux can't say if it has a writer |
| `clear_after` | | Seconds after which a `.part` file is a leftover, and is deleted. Any number above 0. Without it, they all stay |

A segment is finished when a later one has data, it wasn't modified after the newest of those, it has settled, and no process has it open for writing. Linux only tells that last part on a local disk, to the file's owner or root. Where it can't tell, the segment is kept, nobody skips to free it, and one warning says so. To have such segments freed, set `trust_settle`, with `settle` above the longest time that the telescope might keep an old segment open. A segment that's known to have a writer is kept either way.

While new segments are kept, because Linux can't tell or because a stray file has a higher number, the forecast doesn't count on freeing later ones. So `status` counts down to when the space runs out, and errs a few seconds early.

**To keep a segment,** mark it with `chattr +i`. It still counts toward the allowance, and the watcher works around it, with a warning, however many there are: optional readers skip further, to free others. It goes as usual once the mark is taken off. A segment that's merely read-only is still deleted.

**To clear away what crashes leave behind,** set `clear_after`, as in `"clear_after": 3600`. A leftover is a regular file directly in `segments/` that has a segment's name followed by `.part`, and was last modified at least that many seconds ago. `watch` deletes each one, whether or not space is short and before it tells anyone to skip, and prints a line such as `cleared 3.seg.part, 100 B`. Nothing is added to the record. One that can't be deleted stays, with a warning.

A `.part` file may be a segment that's still being written. So however old it is, it has to settle first, and it stays, with a warning, while it's open for writing, or while Linux can't tell and `trust_settle` isn't set. If the telescope closes the file between writes, or you trust `settle`, set `clear_after` above its longest pause.

## Choosing how far a reader skips

A slow reader that skips the least each time lives at the tail, and gets shreds. `skip` gives it a way to go further, which doesn't change how it's decided who skips, or when.

| Way | From the least skip that would do, the reader goes |
|-|-|
| `"least"` | No further. This is the default |
| A size, such as `"8GB"` | On until the further segments hold at least that much, not counting immutable ones. Use it for long stretches |
| `"live"` | As far as it can. Use it for fresh data |

Going further stops short of the first segment that isn't finished, or that's numbered more than 100 above the last one passed. It may pass segments that other readers need, and those stay until they're done with. A reader that holds every segment for want of a believed report skips the least. Changing a way doesn't change an order that's already given.

**To choose a size,** take the reader's speed as a fraction v of the telescope's, from `status`. It gets stretches of about size × v / (1 − v), if the allowance has room for that size. So at 0.6, `"8GB"` gives about 12 GB, and for stretches of a given length, use length × (1 − v) / v.

**To make a reader required,** move its name in the settings, take it out of `skip`, and restart the watcher before the reader. Its old order is cut back, with a line on standard output, so that it passes only segments that are gone. The rest of its gap stays on record until its runs say that it has read it.

**To see what a way achieves,** run `stretches`, which needs no watcher. It prints a line for each stretch between two of a reader's gaps, in the order of `missed`. `pulsar 4:0 12:300 8` says that one gap ends at `4:0`, the next begins at `12:300`, and there are 8 whole segments between. A segment is whole if the stretch includes its start, and reaches a later segment or its recorded end.

## Writing a reader

**Report** by writing `SEGMENT:OFFSET` and a newline, twice, to `progress/NAME`. It means that you no longer need anything before that byte. The second copy is how a torn write is noticed, so you needn't write the file atomically. Report again after a power cut, since a new watcher deletes nothing that you might need until it has read your file whole.

**A position past the data is refused,** with a warning. It stays refused, whatever is written or deleted later, until you write your file again, even with the same text. It's then judged afresh. The watcher knows such a write by the file's modification time and inode, so `touch` counts as one, and a rewrite within one tick of the disk's clock may not. A new run also judges afresh, so mend a wrong report before restarting the watcher: if the data has reached it by then, it's believed.

**Check `state/orders/NAME`** as you go, and whenever a segment is missing. If it has a number above the segment that you're on, close that one and go to the start of the one it names. The watcher doesn't wait for you. If a segment is missing and there's no such order, wait for it, unless a later one exists. Then go on to the next, and begin a new run there. You had finished the missing one, unless you lost it before you were made required.

**For an exact record, report runs.** You may read on for a while before you see an order. The line `3-10:900 12-17:4096` says that you read from the start of segment 3 to `10:900`, and then from the start of 12 to `17:4096`, where you are now. The watcher takes what you did read out of the record. Runs may come in any order, and the last says where you are, so `1-6:50 3-3:0` is a step back to segment 3. An earlier run that ends past the data is ignored until you write your file again. Keep the last few runs in the line, and drop older ones, since a file over 64 KiB isn't read. Without runs, the record may include data that you read but never reported, and your speed leaves it out.

test/live.py has a reader that does all three.

## Limits

### The telescope

- **Segments that are filled ahead of time can be deleted before they're written,** since all but the last look finished. Fill one at most.
- **A skip past a segment that's still a `.part` file leaves it out of the record,** and it's then deleted unread. Rename each segment before the next has data.
- **A `.part` file can be cleared before the telescope is done with it.** If it's closed between writes, or you set `trust_settle`, set `clear_after` above the longest pause. An old file that's moved in under such a name may go at once, so give it its final name.
- **A rename during a listing inflates the telescope's speed** for a `window`, so a reader that's keeping up may skip. In a folder of many thousands of files, write segments under their final names.
- **Restarting the numbering can lose data.** New segments are kept only until a higher number is written. An old order comes back when they reach it, and what it then releases isn't on record. First stop the watcher, move the old segments away, and clear `progress/` and `state/`.
- **Setting the clock back keeps the older segments** until the newest has a later time, and readers may skip because of it. `touch` the older ones, and then the newest.
- **Only a jump of more than 100 in the numbering marks a stray.** Going further passes a nearer stray if another is above it, and the reader then waits for the telescope to reach its order. The least skip may pass any. So move strays away, and keep the telescope's own steps to 100, or every way is like `"least"`.
- **`stretches` counts missing numbers as whole segments,** so only trust its count where the numbering has no holes.

### The space

- **The forecast gives no notice if the allowance is barely one segment.** Allow at least two, and what's written in `settle` seconds.
- **One outsize segment can make optional readers lose all that they hold,** since the disk counts as full when it has no room for another as large. Keep that much free.
- **Deleting a sparse segment is taken to free its whole size.** If the disk is the limit, optional readers then skip until they hold nothing. Set an allowance that the disk can hold.
- **Two append-only segments in a row switch skipping off,** and it stays off if you delete them by hand. Take the marks off and let the watcher delete them, or restart it. To keep a segment, use `chattr +i`.
- **Segments that are moved away, or replaced by links, are left out of the record** when a reader skips past them, and are deleted unread if they come back. Only move those that everyone has finished.

### The readers

- **A reader that's made required, and later optional again, is sent its old order again** though there's room. Keep it required until it has passed that order.
- **An order can't take a required reader over a hole beyond a segment that it still needs.** The reader has to begin a new run after the hole, or the record loses that gap.
- **A reader without runs seems slower than it is after a skip,** so it may be skipped again needlessly. The same goes if it drops a run before the watcher has read it. Report runs, or report often.

### The watcher's own files and output

- **A watcher that starts on an empty mount point can't tell that the `state` disk is away.** Its record only reaches that disk if it returns during the same run. Make `state` a link to a folder on the disk, and the watcher won't start without it.
- **Progress files, orders and the record can't be links to other folders.** A reader with such a progress file seems never to advance. Link the whole of `progress` or `state`.
- **If `state/orders` is removed during a run, nobody is told to skip.** Make the folder again.
- **The watcher won't start if `missed.jsonl` is append-only.** Take the mark off.
- **Standard error that nobody reads can hold the watcher up.** With a damaged line in the record it never begins, and thousands of leftovers that can't be deleted put off a skip for minutes. Send it to a file.

## What's proved

**Deleting.** A segment is only deleted if all of this holds.

- It was finished in the latest listing. A segment with a higher number had data, and it wasn't modified after the highest of those. No other file had its number. Its size, time and identity had stayed the same for `settle`.
- At the last look, it was still unchanged, and Linux said that it had no writer, or else couldn't tell and `trust_settle` is set.
- Every reader in the settings is done with it, and there's at least one. A reader is done if a position that was read from its own progress file in this run is past the whole segment, or if it's optional and an order to skip the segment has been saved. That the position is the reader's latest is only tested.

Any segment with data that meets these conditions is allowed to go, unless it has been found to be immutable.

**Clearing.** The only other files that the program deletes are its own reserve and, if `clear_after` is set, leftovers. At the last look, each leftover was a regular file with a segment's name followed by `.part`, was at least `clear_after` seconds old, and passed the same check for a writer. Waiting for it to settle is only tested, and an old file that's moved in during a run may not wait at all.

For both segments and leftovers, three things are only tested: reading the number in a name, that the last look comes just before the deletion, and that each file that may go does go.

**Progress files.**

- A file is only accepted if it's one line twice. The position and the runs are then the ones in that line.
- A whole file that has been read is always accepted if its line is one or more runs, in any order. Which of its earlier runs are believed is only tested.
- If a write over a whole or empty file stops at any byte, it leaves the old report, the new one, or a file that isn't accepted. Without an accepted report, a reader's position never moves forward.
- A new report is never taken to be past the data in the folder if it's inside a segment that's there, or at the start of the next.
- A report that's refused as past the data is remembered. Reading it again leaves it refused, and the reader isn't put at its position. Noticing that the file has been written again, and keeping the refusal from round to round, are only tested.

**Skips.** No order is ever given to a required reader, and one that it already has is only ever made shorter. The length that's worked out for it passes no listed segment that the reader has yet to read. That it does get cut back to that length is only tested.

The rest is about the planner, which chooses the least skip from the segments, speeds, limit and lead that it's given. Measuring those, the time that the forecast gives, and carrying out the plan are only tested. So a wrong speed can cause a needless skip, and the watcher can hold back a planned one, as after a file error. Here a segment *can be freed* if it's finished, has data and isn't known to be immutable. The planner takes it that deleting one frees its size.

- A skip is only planned if the space is forecast to last for less than the lead.
- It moves only optional readers. They were all holding a segment that can be freed, and that nobody else needs.
- A reader is spared if, by the forecast, dropping the less important ones would do as well as dropping them all.
- A skip is always planned if what has to be kept is over the limit, and only optional readers hold some segment that can be freed. This is proved for folders of up to 9 PB.
- A skip is also planned if the forecast is shorter than the lead, provided that two things would each lengthen it: dropping all the optional readers, and sending the chosen ones as far as frees space. The skip does as well as one of those two.
- Stopping one such segment sooner would leave a forecast that's worse, and shorter than the lead.

**The forecast** never says that the space lasts if the telescope is writing and new segments are known to be kept. Noticing that they are is only tested.

**Ways.** These are about working out one reader's order from the least skip. Reading the setting, finding that a further segment is immutable or has been opened again, and giving each reader its own order are only tested.

- No way sends a reader less far than the least skip, and going further passes only finished segments, and never 100 numbers in a row that have no segment.
- `"least"` goes no further. `"live"` goes on until a segment isn't finished, or is numbered more than 100 above the last one passed. So does a size, but it stops once the further segments hold that much, not counting those known to be immutable. The order is one more than the last segment passed.
- A reader that isn't named in `skip`, or has no believed position, has `"least"`. Any other has the way that it's given.

**The record.** A reader's gaps are in order and never overlap. A skip adds just the bytes from where it begins up to its order, leaving out any that are before the reader's previous order. A reported run takes out just the bytes in it.

That doesn't prove that the record has all that a reader missed. These are only tested: where a skip begins, which runs are believed, saving the record and reading it back, and that `missed` leaves out only empty gaps.

The proofs take the system's answers as true. They can't stop a writer from opening a file, or the folder from being swapped, between the last look and the deletion.

## What's only tested

- The speeds and the forecast, against a simulation of the future, and that no shorter skip at all would do as well.
- That a skip is on record before it's sent, through kills, power cuts, disk errors and a `state` folder that goes away, and that nobody loses a segment unawares through generated steps back, torn files and restarts.
- That the allowance is kept and the record matches what readers really missed, with simulated readers. They include ones that stall, that keep starting over, that report seldom while catching up, and that report an offset past a segment's end. The record is also checked with live ones.
- That ways don't change who skips or how far the others go, the stretches that a size gives, and all that `stretches` prints.
- That a reader's speed after a skip is what its runs say, and that the warning that skipping can't help waits until the segments have had time to settle.
- A telescope that writes in bursts or under a temporary name, disks that go away and come back, and that skipping stops when deleting keeps failing.
- That a leftover's space is freed before anyone skips, that one which can't be deleted holds nothing up, and that clearing leaves the telescope's speed and the record alone.
- That a second site is kept off a folder, as links come and go, and that skips go past immutable segments and those that Linux can't tell about.
- Open files, locks, immutable marks, signals, and closed or unread output pipes on the real system, a full disk on a simulated one, 50,000 segments with 20 readers, and 50,000 leftovers.

Arithmetic and indexes that the compiler couldn't prove safe are checked at run time, and so is that the planner's `lead` is above 0.
