# Notes

## Open questions
- **What does importance decide?** Readers go through the segments in order, so a segment can only be freed by moving every optional reader that still needs it. Importance therefore decides who is spared: a reader is left alone if dropping the less important ones is predicted to be enough. If the most important optional reader is alone at the back, it's the one that skips, since moving the others would free nothing.
- **How exact can "missed" be?** The watcher only knows what a reader writes down. So data counts as missed if the reader was told to skip it and has never reported reading it. A reader that reads on before it sees its order can report that, and the record shrinks to match.
- **Should anything give way to keep the telescope writing?** The spec says that a required reader's data is never deleted. So when one stalls, the watcher warns, and lets the allowance run out.

## Rules that must always hold
1. A segment that's still being written is never deleted.
2. A segment that a required reader needs is never deleted, and a required reader is never told to skip.
3. A missing or torn progress file never moves a reader forward.
4. An optional reader never loses data without being told, and the record of what it missed is exact and survives a crash.
5. A reader is only told to skip if space is about to run out and its skip frees some, and not if dropping less important readers is enough.
6. Segments that everyone has finished are deleted, and the allowance is kept whenever dropping optional readers can keep it.
