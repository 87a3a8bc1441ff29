# Notes

## Open questions
None.

## Rules that must always hold
1. A segment that's still being written is never deleted, even under its `.part` name, however old that is. Unless `trust_settle` is set, a segment or a leftover is deleted only after Linux has said that it has no writer.
2. A segment that a required reader needs is never deleted, and a required reader is never given an order. Once the watcher has started, no old order takes one past a segment that's still there.
3. A missing or torn progress file never moves a reader forward. Within a run, a report that was refused releases nothing until it's written again, and nor does a refused run take anything out of the record.
4. An optional reader never loses data without being told, and every skip that's carried out is on record. However far it's sent, the record has all that it missed, survives a crash, and is exact if it reports runs.
5. A reader is only told to skip if space is about to run out and its skip frees some, and not if dropping less important readers is enough.
6. Segments that everyone has finished are deleted, and the allowance is kept whenever dropping optional readers can keep it, unless two skips in a row have freed nothing because segments that aren't immutable couldn't be deleted, the watcher may not write to the folder, or the skip can't be recorded. Immutable segments stay, but never cost the allowance when skipping past them would keep it.
7. A reader's way changes only how far it skips: never whether it skips in that round, nor who else does, nor how far they go.
8. No way sends a reader less far than `"least"` does, and going further never passes a segment that isn't finished, or that's numbered more than 100 above the last one passed.
9. Without `clear_after`, nothing in `segments/` but a segment is ever deleted. With it, nothing else but a leftover is: no younger file, no other name, and no link or folder.
10. Skipping never makes a reader seem slower than its runs say.

## Other rules

### Settings and locks
- Settings with no readers, an unknown key or a reader that's listed twice are refused, and so is a way for anyone but an optional reader. A reader's name has up to 100 letters, digits, - or _. `lead` has to be more than three times `interval`, and `clear_after` above 0.
- A watcher exits with 1, before it deletes or orders anything, if another on this machine has its site or its segment folder, by whatever path. That goes too for a folder that turns up during a run. It can't see a site on another machine, or one whose watcher isn't running or has yet to find the folder: whichever comes first deletes by its own readers alone.
- A watcher keeps its segment folder while `segments` leads nowhere, and gives it up once that leads to another. A round in which the folder can't be locked for any other reason fails before it deletes or orders anything.

### Segments
- Other regular files directly in `segments/` count toward the allowance. Links and subfolders there are ignored. Sizes are apparent sizes. Space that a reader holds by keeping a deleted segment open counts as used on the disk, but not toward the allowance.
- Two segments with the same number, such as 7.seg and 007.seg, are both kept.
- Segment numbers are expected only to rise. A position that's past the newest segment is forgotten, and such an order releases nothing. A segment that was modified after the highest-numbered one with data is kept, with a warning, until that one has a later time. So a reset counter or a stray with a high number stops new segments from being freed. See [the limits](README.md#the-telescope) on restarting the numbering and setting the clock back.
- A segment that's known to have a writer is kept even with `trust_settle`. Nobody skips to free one that's kept because Linux can't tell.
- An immutable mark is found when the segment is due to be deleted, or a skip is about to count on it. Until then the forecast expects it to be freed. There's one warning however many are marked, and each goes as usual once its mark is off. An append-only segment is just one that can't be deleted.

### Leftovers
- A leftover is cleared whether or not space is short, and nothing is added to the record. Its age goes by this machine's clock, so one that's dated in the future stays. It counts toward the allowance until it has stayed the same for `settle`, even if `clear_after` is shorter. One that's moved in during a run, and is older than the newest segment, needn't wait: see [the limit](README.md#the-telescope) on `.part` files.
- A leftover that may have a writer, or can't be checked or deleted, stays with a warning, and is tried again in each round. Its error doesn't put off a skip as other file errors do, but see [the limit](README.md#the-watchers-own-files-and-output) on unread standard error.

### Reports
- A reader whose file is missing, torn or refused stays at the last position that was believed in this run, and goes by its way. If there's none, it holds every segment until it reports, and skips the least each time. A position from an earlier run is then still shown, and begins its gap, but releases nothing. The same goes for one that was believed and is now refused, as every report is while the folder has no segments.
- A position is past the data if the telescope hasn't written up to it, except for the start of the next segment, or if it's past the recorded end of a segment that's gone. In any other segment that's gone, any offset is believed. An earlier run that ends past the data is ignored.
- A refusal comes with a warning, and lasts until the file's modification time or inode changes. So `touch` ends it, and a rewrite within one tick of the disk's clock may not.
- An earlier position than the last one is believed.
- Progress files of readers that aren't in the settings are ignored.

### Speeds and the forecast
- The telescope's speed includes what's written to other files, such as 7.seg.part. It leaves out old files that are moved in, and whatever turns up in a folder that had no segments or has taken another's place. Clearing a leftover doesn't change it. Nor should a rename, but see [the limit](README.md#the-telescope) on one during a listing.
- A reader's speed is measured between its reports, and a step back counts against it. In what it was told to skip, just the bytes in its runs count, and a run that was already in its last report doesn't count again.
- That speed is unknown until the reader has advanced twice or a `window` has passed, counting from the start of the run and again from its first report. Until then, and for all of a run's first `window`, the planner takes it to keep pace with the telescope. So a slow or stalled reader may skip later than `lead`, though still before the space runs out. The status and the warnings use the speed measured so far.
- The forecast leaves room for three rounds of writing, or for the most that was written in one round of the window, if that's more. If such a burst is more than `lead` seconds' worth, the planner uses it as its lead, up to about a `window`.
- The forecast counts on freeing no later segment while the one that was written last has a hole and then a higher number above it, or while Linux can't tell about the newest and a segment is being kept for a possible writer. The status then counts down, and takes that same room off the time that's left, up to half of it.

### Skips
- If the most important optional reader is alone at the back, it's the one that skips, since moving the others would free nothing. A stalled required reader lets the allowance run out, with a warning.
- Nobody skips for `settle` seconds after a run's first listing, or after segments turn up in a folder that had none or has taken another's place. There's no warning then that skipping can't help.
- Nor does anyone skip during the first three rounds in a row that have a file error. A segment that still can't be deleted after that is worked around. After two skips in a row that free nothing, nobody skips until the watcher deletes a segment or is restarted: see [the limit](README.md#the-space) on append-only segments. A skip that an immutable segment foils isn't one of the two.
- Going further may pass segments that other readers need, and those stay. It stops short of one that's kept because Linux can't tell, or that can't be checked because of a file error, and neither puts the skip off. An unfinished segment that the least skip passes doesn't stop it. Changing a way doesn't change an order that's already given.
- A required reader's old order is checked in each round, and never raised while it's required, but see [the limit](README.md#the-readers) on making it optional again. If the reader's segment is gone, the order is cut back to the next one that's there, and otherwise to the oldest. If a run starts with no segments in sight, it's cut back to 0. A cut is printed, and one that fails gets a warning. The gap stays on record until the reader's runs take it out.

### The record
- Data counts as missed if the reader was told to skip it and has never reported reading it. A gap begins at the reader's position, even after a step back over data that it had read, unless a run that's still in its line says so. It begins no earlier than the oldest data that was on the disk. See the limits on [`.part` files](README.md#the-telescope) and [segments that are moved away](README.md#the-space).
- A skip records its time, and the ends of its first 4,096 finished segments at most. Readers that skip in the same round share that limit. It then fits in `state/reserve`, whose 256 KiB are given up so that a skip can be recorded on a full disk.
- If a segment grows after a skip has recorded its end, the new end is recorded when it's finished again, as a `grew` event with an empty `reader`. Until then `missed` and `stretches` go by the old end.
- `missed` leaves out a gap that's known to have no data, and such a gap doesn't break a stretch. `stretches` has the same order as `missed`, and neither needs a watcher. A segment is whole if the stretch includes its start, and reaches a later segment or its recorded end.
- While `state` is away, or is a folder with no `orders/`, nothing is recorded and no order is sent, with a warning. Deleting goes on. If it becomes another folder that has `orders/` and a record or a reserve, the watcher locks that one, adds whatever this run has recorded that it lacks, and sends the orders again. If `state` is a link to a folder that's missing, `missed` and `stretches` fail.
- A damaged line in `state/missed.jsonl` is ignored with a warning. The file is never trimmed, and can't be a link, even within `state`.

### Output
- Deletions and orders go to standard output. A warning is logged when it begins, and not while it lasts. A failed round is logged and tried again. Stopping the watcher by a signal exits with 0.
- The watcher goes on if its standard output or error is closed or isn't being read, except as [the limit](README.md#the-watchers-own-files-and-output) on unread standard error says. A line that isn't taken within 50 ms is dropped, and the record is unaffected. Once 20 `cleared` lines have been dropped in a round, so are the rest of that round's.
