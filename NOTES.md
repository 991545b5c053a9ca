# Notes

## Open questions about the spec
- A `MEASURE` line that isn't UTF-8, as when a pendant sends `3590½` in Latin-1, or is over 1,024 bytes, gets `BYE bad-request` and not `ERROR`. That's a drop, so an earlier good reading stands, and the next connection is given the cut. Should such a line count as a mistyped reading?
- A bad reading is refused while a later datum flip is outstanding or in doubt. If that flip is then reported `untouched`, the earlier good reading stands, even for a cut that `REVISE` puts in the flip's place. Should the beam have to be measured again then?

## Rules that must always hold
1. Nothing is released, and no beam is called finished, unless the latest reading of its last datum flip that's done, rounded, is within tolerance. That also holds after a crash. Acknowledging the flip is never enough, and the refusal says what's missing.
2. A beam's operations are released in the job's order. None is skipped, and one that's done is never released again.
3. A beam has at most one operation outstanding, and only one station works on it at a time.
4. A repeated or late acknowledgment never advances a beam.
5. If a station drops mid-operation, whoever opens that beam next is asked what happened, whatever became of the job file, and nothing is released until they answer.
6. Whatever the server has told a station still holds after a crash or a power cut.
7. A released cut is measured from the datum that the beam is on.
8. A request changes only the beam that it names. The server never reports, measures or acknowledges on a station's behalf.
9. Once work has begun, only a station's `REVISE` changes a beam's job, and never while an operation is outstanding or in doubt.
10. A connection that has ended keeps no beam from another station, whatever the disk was doing when it ended.
11. A step is released only if the job file, read for that request, still describes the beam's job.
12. A revision never changes which cuts and flips have been made or begun, or, once any has, the datum that the beam is on.
13. A revision never lifts a hold. A flip is confirmed only by a reading taken under the figures that it now has.
14. `ACK beam ticket next` is a plain `ACK` and then, only if that counted, a `NEXT`. So the acknowledgment never depends on the job file, and the step is outstanding like any other, also after a crash.
15. A `MEASURE`, valid or not, never advances a beam or answers the question about a drop. Only a valid reading within tolerance lifts a hold.
16. A beam that's reported spoiled releases nothing more, and stays spoiled.

## Other rules
- A `NEXT`, `ACK … next` or `REVISE` that's refused for something other than the file is answered at once, even while the jobs folder hangs.
- An `OPEN` always reads the file first, so while the jobs folder hangs, its `ASK` comes after ten seconds.
- A station that drops while its `OPEN`, `NEXT`, `ACK … next` or `REVISE` waits for a job file keeps its beams until the read ends or times out.
- `REVISE` may change the starting datum until a step is done or reported `partial`, even if one was released and reported `untouched`.
- A step that was reported `partial` stays fixed, even if a later release of it is reported `untouched`.
- `REVISED` has words for the operator only when a reading is discarded, so not when the flip that changed had none.
- A revision is logged once it's saved. So a crash or a failing disk at that moment can leave one saved without its line.
- A beam's name can't be used for a second piece of timber. Its record is kept for good, even if its file is removed.
- `NEXT` never sends an outstanding operation a second time, so a retry can't be taken for a new cut.
- The station asks for each step. None is pushed after a plain `ACK` or a `REPORT`.
- An unmeasured flip holds later flips as well as later cuts, and a beam that ends with one isn't finished until it's measured.
- A flip can be measured any number of times, even after a later datum flip was released and reported `untouched` or `partial`.
- A reading still counts once the beam moves to another station, which may measure again. A drop or a restart doesn't cancel it.
- A length's decimal places are counted once any exponent is applied, and without zeros at the end. So `1.5e3` is a length, and `5.551115123125783e-17`, which has 32 places, isn't.
- The `ERROR` for a mistyped reading says to measure again even if the flip had no reading. It doesn't say to stop an operation that's out.
- A mistyped reading that can't be saved gets `BYE save-failed`, as a valid one does.
- A beam that has released nothing has no ticket, so it can't be reported spoiled.
- A spoiled beam's `OPEN` needs the job file like any other, and a refusal for the file doesn't say that the beam is spoiled.
- A station may have several beams open at once.
- Whoever opens a dropped beam next answers for it, since the saw that dropped may be broken.
- A station that can't tell what happened leaves the question unanswered, and may `CLOSE` the beam. Whoever opens it next is asked.
- A restart of the server counts as a drop of every station.
- A line that a drop cuts off before its newline isn't carried out.
- A token that's listed but has a space in it can never sign in, and the server starts all the same.
- Wrong tokens are slowed down (`try-later`) only if they come from a public address and are under 16 bytes. On the shop's own network, only a token's length and randomness stop guessing.
