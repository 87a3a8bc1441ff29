# Ahead of the Full Disk

A telescope writes numbered data segments without pause, and several programs read them. `ahead` keeps those segments within a storage allowance, on Linux. It deletes the ones that every reader has finished, and predicts when the space will run out. If that's soon, it tells optional readers to skip ahead, least important first, and records what each one missed.

## Try it

This makes a site with six segments of 1 MB, an allowance of 3 MB and two readers, and watches it for seven seconds.

    stet build -o tmp/ahead

    mkdir -p tmp/site/segments tmp/site/progress
    echo '{"allowance": "3MB", "required": ["imager"], "optional": ["quicklook"]}' > tmp/site/ahead.json
    for n in 1 2 3 4 5 6; do truncate -s 1MB tmp/site/segments/$n.seg; done
    printf '5:0\n5:0\n' > tmp/site/progress/imager
    printf '2:4096\n2:4096\n' > tmp/site/progress/quicklook

    timeout 7 tmp/ahead watch tmp/site
    tmp/ahead missed tmp/site

The last two commands print this:

    deleted 1 segment, 1.0 MB
    told quicklook to skip to segment 4
    deleted 2 segments, 2.0 MB
    quicklook 2:4096 4:0

Both readers had finished segment 1, but deleting it wasn't enough. So quicklook had to skip, and it missed everything from byte 4096 of segment 2 up to the start of segment 4.

## Running it

    ahead watch SITE      follow the telescope and its readers, until SIGTERM, SIGINT or SIGHUP
    ahead status SITE     print the latest speeds and prediction
    ahead missed SITE     list the data that each reader has missed
    ahead stretches SITE  list the unbroken stretches between each reader's gaps

Exit code 2 means a bad command line or bad settings, and 1 means any other failure.

| In SITE | Written by | What it holds |
|-|-|-|
| `ahead.json` | you | The settings, which are read at startup |
| `segments/` | the telescope | `1.seg`, `2.seg` and so on, with or without leading zeros |
| `progress/NAME` | each reader | Its position |
| `state/orders/NAME` | the watcher | The segment that this reader is to skip to |
| `state/missed.jsonl` | the watcher | The record of every skip |
| `state/status.json` | the watcher | The latest round, for monitoring |

Each of the three folders may be a link, and `state` is best on another disk than `segments`. Give a segment folder to one site only. The watcher holds an `flock` on it, so other programs mustn't take one, and you have to stop the watcher to unmount that disk.

| Setting | Default | What it means |
|-|-|-|
| `allowance` | | How much `segments/` may hold, such as `"40TB"` or `"512GiB"`. If the disk has less room, that's the limit |
| `required` | `[]` | The readers that never skip |
| `optional` | `[]` | The others, with the most important first |
| `prefix`, `suffix` | `""`, `".seg"` | What's around the number in a segment's name |
| `interval` | 1 | Seconds between rounds |
| `lead` | 60 | Readers skip if the space would last for fewer seconds than this |
| `window` | 60 | Seconds that speeds are averaged over. It should cover several reports and several bursts of writing |
| `settle` | 5 | Seconds that a segment has to stay the same to be finished |
| `skip` | `{}` | [How far each optional reader skips](#other-jobs) |
| `trust_settle` | `false` | Whether to go by `settle` when Linux can't say if a file has a writer |
| `clear_after` | | Seconds after which [a `.part` file is deleted](#other-jobs) |

A segment is finished when a later one has data, it wasn't modified after the newest of those, it has settled, and no process has it open for writing. Linux only tells that last part on a local disk, to the file's owner or root. Anywhere else the segments are kept, with a warning, unless you set `trust_settle`. Then set `settle` above the longest time that the telescope keeps an old segment open.

## Writing a reader

**Report** by writing `SEGMENT:OFFSET` and a newline, twice, to `progress/NAME`. It means that you no longer need anything before that byte. The second copy gives a torn write away, so you needn't write atomically. Report again after a power cut. A position past the data is refused until you write the file again, but a new watcher judges it afresh, so mend it before a restart.

**Check `state/orders/NAME`** as you go, and whenever a segment is missing. If its number is above your segment's, close that one and go to the start of the one that it names. The watcher doesn't wait for you. If a segment is missing and there's no such order, wait for it, or begin a new run at the next if a later one exists.

**Report runs for an exact record,** since you may read on before you see an order. The line `3-10:900 12-17:4096` says that you read from the start of segment 3 to `10:900`, and then from the start of 12 to `17:4096`. Runs may come in any order, and the last says where you are. Keep only the last few, since a file over 64 KiB isn't read.

test/live.py has a reader that does all three.

## Other jobs

**To give a slow reader longer stretches,** choose a way for it to go further whenever it skips, as in `"skip": {"pulsar": "8GB", "quicklook": "live"}`.

| Way | From the least skip that would do, the reader goes |
|-|-|
| `"least"` | No further. This is the default |
| A size | On until the further segments hold that much, not counting immutable ones |
| `"live"` | As far as it can, for fresh data |

A reader whose speed is a fraction v of the telescope's gets stretches of about size × v / (1 − v), if the allowance has room for that size. `stretches` shows what it got: `pulsar 4:0 12:300 8` means that it read from `4:0` to `12:300`, which includes 8 whole segments.

**To keep a segment,** mark it with `chattr +i`. It still counts toward the allowance, so optional readers skip further to free others. A segment that's merely read-only is deleted as usual.

**To clear away what crashes leave behind,** set `clear_after`, as in `"clear_after": 3600`. A regular file in `segments/` that's named like `3.seg.part` is then a leftover once it's that many seconds old. The watcher deletes it before it tells anyone to skip, and prints a line.

**To make a reader required,** move its name in the settings, take it out of `skip`, and restart the watcher before the reader. Its old order is cut back, so that it passes only segments that are gone.

## What's proved, and what's only tested

`stet prove` checks the proofs, and `stet test --scripts` runs the tests. The proofs take the system's answers as true, and can't stop a file from being opened or swapped between the last look and its deletion.

**Deleting.** It's proved that a segment is only deleted if all of this holds:

- It was finished in the latest listing, and no other file had its number.
- At the last look it was unchanged, and Linux said that it had no writer, or couldn't tell and `trust_settle` is set.
- Every reader in the settings, of which there's at least one, has reported a position past it in this run, or is optional and has a saved order to skip it.

The only other files that are deleted are the watcher's own reserve and, with `clear_after`, leftovers that are old enough and pass the same check for a writer. These are only tested: reading the number in a name, going by a reader's latest position, waiting for a leftover to settle, that the last look comes just before the deletion, and that each file that may go does go.

**Progress files.** It's proved that a file that has been read is accepted just if it's one line of runs twice. If a write over a whole or empty file stops at any byte, it can't invent a report. Without an accepted report, a reader never moves forward. A report that's refused as past the data is remembered, and reading it again leaves it refused. Noticing a new write, keeping the refusal from round to round, and which earlier runs are believed are only tested.

**Skips.** It's proved that a required reader is never given an order, and that its old one is only ever shortened. That it does get cut back is only tested. These are proved of the planner, for the sizes and speeds that it's given:

- It only plans a skip if the space is forecast to last for less than the lead.
- It moves only optional readers, which hold a finished segment that nobody else needs.
- It spares a reader if dropping the less important ones would do as well as dropping them all.
- It always plans a skip if what has to be kept is over the limit, and only optional readers hold a finished segment that has data and isn't known to be immutable. That's for folders of up to 9 PB.
- Stopping one such segment sooner would leave a forecast that's worse, and shorter than the lead.

Measuring the speeds, the time that the forecast gives, carrying out the plan and so keeping the allowance are only tested.

**Ways.** It's proved that a way goes at least as far as the least skip, and then on as the table says, until a segment is unfinished or is numbered more than 100 above the last. Reading the setting, finding that a segment is immutable or open again, and that ways don't change who skips are only tested.

**The record.** It's proved that a reader's gaps never overlap, that a skip adds just its own bytes beyond the previous order, and that a run takes out just its own. That the record has all that a reader missed is only tested, and so are saving it and what `missed` and `stretches` print.

The scenes in src/scenes/ run the whole program on a simulated machine, with a file for each subject. They include kills, power cuts, and disks that fill, fail or go away. The scripts in test/ try real open files, locks, marks, signals and pipes, and 50,000 segments. Arithmetic and indexes that the compiler couldn't prove safe are checked at run time, and so is that the planner's lead is above 0.

## Limits

These are the known cases in which the watcher does the wrong thing. NOTES.md has its finer rules.

### The telescope

- **Segments that are filled ahead of time can be deleted before they're written,** since all but the last look finished. Fill one at most.
- **A skip past a segment that's still a `.part` file leaves it out of the record,** and it's then deleted unread. Rename each segment before the next has data.
- **A `.part` file can be cleared before the telescope is done with it.** If it's closed between writes, or you set `trust_settle`, set `clear_after` above the longest pause. An old file that's moved in under such a name may go at once, so give it its final name.
- **A rename during a listing inflates the telescope's speed** for a `window`, so a reader that's keeping up may skip. In a folder of many thousands of files, write segments under their final names.
- **Restarting the numbering can lose data.** New segments are kept only until a higher number is written. An old order comes back when they reach it, and what it then releases isn't on record. First stop the watcher, move the old segments away, and clear `progress/` and `state/`.
- **Setting the clock back keeps the older segments** until the newest has a later time, and readers may skip because of it. `touch` the older ones, and then the newest.
- **Only a jump of more than 100 in the numbering marks a stray.** Going further passes a nearer stray if another is above it, and the reader then waits for the telescope to reach its order. The least skip may pass any. So move strays away, and keep the telescope's own steps to 100, or every way is like `"least"`.
- **`stretches` counts missing numbers as whole segments,** so only trust its count where the numbering has no holes.

### The space

- **The forecast gives no notice if the allowance is barely one segment.** Allow at least two, and what's written in `settle` seconds.
- **One outsize segment can make optional readers lose all that they hold,** since the disk counts as full when it has no room for another as large. Keep that much free.
- **Deleting a sparse segment is taken to free its whole size.** If the disk is the limit, optional readers then skip until they hold nothing. Set an allowance that the disk can hold.
- **Two append-only segments in a row switch skipping off,** and it stays off if you delete them by hand. Take the marks off and let the watcher delete them, or restart it. To keep a segment, use `chattr +i`.
- **Segments that are moved away, or replaced by links, are left out of the record** when a reader skips past them, and are deleted unread if they come back. Only move those that everyone has finished.

### The readers

- **A reader that's made required, and later optional again, is sent its old order again** though there's room. Keep it required until it has passed that order.
- **An order can't take a required reader over a hole beyond a segment that it still needs.** The reader has to begin a new run after the hole, or the record loses that gap.
- **A reader without runs seems slower than it is after a skip,** so it may be skipped again needlessly. The same goes if it drops a run before the watcher has read it. Report runs, or report often.

### The watcher's own files and output

- **A watcher that starts on an empty mount point can't tell that the `state` disk is away.** Its record only reaches that disk if it returns during the same run. Make `state` a link to a folder on the disk, and the watcher won't start without it.
- **Progress files, orders and the record can't be links to other folders.** A reader with such a progress file seems never to advance. Link the whole of `progress` or `state`.
- **If `state/orders` is removed during a run, nobody is told to skip.** Make the folder again.
- **The watcher won't start if `missed.jsonl` is append-only.** Take the mark off.
- **Standard error that nobody reads can hold the watcher up.** With a damaged line in the record it never begins, and thousands of leftovers that can't be deleted put off a skip for minutes. Send it to a file.
