# Notes

## Open questions
None.

## Rules that must always hold
1. A segment that's still being written is never deleted, even under its `.part` name, however old that is. Unless `trust_settle` is set, a segment or a leftover is deleted only after Linux has said that it has no writer.
2. A segment that a required reader needs is never deleted, and a required reader is never given an order. Once the watcher has started, no old order takes one past a segment that's still there.
3. A missing or torn progress file never moves a reader forward. Within a run, a report that was refused releases nothing until it's written again, and nor does a refused run take anything out of the record.
4. An optional reader never loses data without being told, and every skip that's carried out is on record. However far it's sent, the record has all that it missed, survives a crash, and is exact if it reports runs.
5. A reader is only told to skip if space is about to run out and its skip frees some, and not if dropping less important readers is enough.
6. Segments that everyone has finished are deleted, and the allowance is kept whenever dropping optional readers can keep it, unless two skips in a row have freed nothing because segments that aren't immutable couldn't be deleted, the watcher may not write to the folder, or the skip can't be recorded. Immutable segments stay, but never cost the allowance when skipping past them would keep it.
7. A reader's way changes only how far it skips: never whether it skips in that round, nor who else does, nor how far they go.
8. No way sends a reader less far than `"least"` does, and going further never passes a segment that isn't finished, or that's numbered more than 100 above the last one passed.
9. Without `clear_after`, nothing in `segments/` but a segment is ever deleted. With it, nothing else but a leftover is: no younger file, no other name, and no link or folder.
10. Skipping never makes a reader seem slower than its runs say.

## Other rules
- Importance decides who is spared: a reader is left alone if dropping the less important ones is predicted to be enough. If the most important optional reader is alone at the back, it's the one that skips, since moving the others would free nothing.
- The record is exact only for readers that report runs. Data counts as missed if the reader was told to skip it and has never reported reading it.
- A stalled required reader lets the allowance run out, with a warning.
- A new run deletes nothing on a remembered position. So a required reader whose file is unreadable after a restart holds all that's on the disk until it reports.
- A position past what the telescope has written is ignored, like a torn file, except for the start of the next segment. So is one past the end of a segment that was skipped and deleted, and an earlier run that ends there isn't taken out of the record.
- A reader whose progress file is missing, torn or refused still goes by its way if it stays at a position that was believed in this run. Otherwise it skips the least, each time.
- Going further also stops short of a segment that Linux can't tell about, unless `trust_settle` is set, and of one that can't be checked because of a file error. Neither puts the skip off. An unfinished segment that the least skip passes doesn't stop it.
- A skip keeps the ends of its first 4,096 finished segments at most, so that it fits in the reserve. Readers that skip in the same round share that limit. In any other segment that's gone, any offset is believed.
- If a segment grows after a skip has recorded its end, the new end is recorded when it's finished again, as a `grew` event with an empty `reader`. Until then `missed` and `stretches` go by the old end.
- A folder with no segments, as when its disk is away, refuses every report, even one that was believed before. That position is then still shown, and begins the reader's gap if it's skipped, but the reader holds every segment until it reports again.
- An earlier position than the last one is believed. If the reader is then skipped, its gap begins there, even if it had read that data once, unless a run that's still in its line says so.
- A gap begins no earlier than the oldest data that was on the disk at the skip. `missed` leaves out a gap that's known to have no data in it.
- A gap that `missed` leaves out doesn't break a stretch. A segment that's on record as empty is whole if the stretch reaches its start.
- A reader with no readable progress file stays at its last known position. After a restart that position is still shown, and begins its gap if it's skipped, but the reader holds every segment until it reports again. One that has never reported needs every segment.
- Progress files of readers that aren't in the settings are ignored.
- Settings with no readers, an unknown key or a reader that's listed twice are refused. A reader's name has up to 100 letters, digits, - or _. `lead` has to be more than three times `interval`.
- Other regular files directly in `segments/` count toward the allowance. Links and subfolders there are ignored. Sizes are apparent sizes.
- A leftover has to stay the same for `settle`, as a segment does, even if `clear_after` is shorter. It counts toward the allowance until then. One that's moved in during a run, and is older than the newest segment, needn't wait.
- A leftover's age goes by this machine's clock. A file that's dated in the future stays.
- A leftover that can't be checked or deleted is tried again in each round. Its error doesn't put off a skip, as other file errors do.
- The telescope's speed includes what's written to those other files, such as 7.seg.part. It leaves out old files that are moved in, and whatever turns up in a folder that had no segments or has taken another's place. Clearing a leftover doesn't change it.
- Two segments with the same number, such as 7.seg and 007.seg, are both kept.
- Segment numbers are expected only to rise. A position that's past the newest segment is forgotten, and such an order releases nothing. To start the numbering again, stop the watcher, move the old segments away, and clear `progress/` and `state/`.
- A segment that was modified after the highest-numbered one with data is kept, with a warning, until the telescope writes there again. So a reset counter, or a stray file with a high number, stops new segments from being freed until that file is moved away.
- The disk counts as full when it has no room for another segment as large as the largest one there. Space that a reader holds by keeping a deleted segment open counts as used on the disk, but not toward the allowance.
- Nobody skips for `settle` seconds after a run's first listing, or after segments turn up in a folder that had none or has taken another's place, and there's no warning then that skipping can't help. Nor does anyone skip during the first three rounds in a row that have a file error, while the skip can't be recorded, or if the watcher may not write to `segments/`. A segment that still can't be deleted after that is worked around. But after two skips in a row that free nothing, nobody skips until a segment is deleted or the watcher is restarted. A skip that an immutable segment foils isn't one of the two.
- A segment's immutable mark is found when it's due to be deleted, or a skip is about to count on it. Until then the forecast and the status expect it to be freed. An append-only segment is just one that can't be deleted.
- A reader's speed is measured between its reports, and a step back counts against it. In what it was told to skip, just the bytes in its runs count, and a run that was already in its last report doesn't count again. It's unknown until the reader has advanced twice or a `window` has passed, counting from the start of the run and again from its first report. Until then, and for all of a run's first `window`, the planner takes it to keep pace with the telescope, so a slow or stalled reader may skip later than `lead`, though still before the space runs out. The status and the warnings use the speed measured so far.
- The forecast leaves room for three rounds of writing, or for the most that was written in one round of the window, if that's more. If such a burst is more than `lead` seconds' worth, the planner uses it as its lead, up to about a `window`.
- The forecast counts on freeing no later segment while the one that was written last has a hole and then a higher number above it, or while Linux can't tell about the newest and a segment is being kept for a possible writer. The status then takes that same room off the time that's left, up to half of it.
- A required reader's old order is checked in each round, and never raised again. If the reader's segment is gone, it's cut back to the next one that's there, and otherwise to the oldest. If a run starts with no segments in sight, it's cut back to 0. If it can't be cut back, there's a warning.
- `state/reserve` holds 256 KiB, which is given up so that a skip can be recorded on a full disk.
- While `state` is away, or is a folder with no `orders/`, nothing is recorded and no order is sent, with a warning. Deleting goes on. If it becomes another folder that has `orders/` and a record or a reserve, the watcher locks that one, adds whatever this run has recorded that it lacks, and sends the orders again. `state/missed.jsonl` can't be a link.
- A damaged line in `state/missed.jsonl` is ignored with a warning. The file is never trimmed. If `state` is a link to a folder that's missing, `missed` and `stretches` fail.
- A failed round is logged and tried again. A warning is logged when it begins, and not while it lasts. Deletions and orders go to standard output.
- The watcher goes on if its standard output or error is closed or isn't being read. A line that isn't taken within 50 ms is dropped, and the journal is unaffected. Once 20 `cleared` lines have been dropped in a round, so are the rest of that round's.
- Only one watcher runs on a site at a time. Stopping it by a signal exits with 0.
- A watcher keeps its segment folder while `segments` leads nowhere, and gives it up once that leads to another. A round in which the folder can't be locked, for any other reason than a rival, fails before it deletes or orders anything.
