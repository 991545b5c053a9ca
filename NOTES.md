# Notes

## Rules that must always hold
1. Nothing is released, and no beam is called finished, while its last datum flip that's done is unconfirmed, and the refusal says what's missing. A flip is confirmed only while its latest reading is valid, was taken under the figures that the flip now has, and is within tolerance once rounded. So no acknowledgment, revision or crash lifts a hold.
2. A beam's operations are released in the job's order. None is skipped, and one that's done is never released again.
3. Only one station works on a beam at a time, and the beam has at most one operation outstanding. `NEXT` never sends that one a second time, so a retry can't be taken for a new cut.
4. Neither a repeated or late acknowledgment nor any `MEASURE` advances a beam.
5. If a station drops mid-operation, whoever opens that beam next is asked what happened, whatever became of the job file. Nothing is released until they answer, and only a `REPORT` is an answer.
6. Whatever the server has told a station still holds after a crash or a power cut.
7. A released cut is measured from the datum that the beam is on.
8. A request changes only the beam that it names. The server never reports, measures or acknowledges on a station's behalf.
9. Once work has begun, only a station's `REVISE` changes a beam's job, and never while an operation is outstanding or in doubt. It never changes which cuts and flips have been made or begun, or, once any has, the datum that the beam is on.
10. A connection that has ended keeps no beam from another station, whatever the disk was doing when it ended.
11. A step is released only if the job file, read for that request, still describes the beam's job.
12. `ACK beam ticket next` is a plain `ACK` and then, only if that counted, a `NEXT`. So the acknowledgment never depends on the job file, and the step is outstanding like any other, also after a crash.
13. A beam that's reported spoiled releases nothing more, and stays spoiled.

## Other rules
- A station may have several beams open at once.
- A restart of the server counts as a drop of every station.
- A station that can't tell what happened in a drop leaves the question unanswered, and may `CLOSE` the beam. Whoever opens it next is asked.
- While the jobs folder hangs, a `NEXT`, `ACK … next` or `REVISE` that's refused for something other than the file is answered at once. An `OPEN` always reads the file first, so even its `ASK` comes after ten seconds. A station that drops while a request waits for a file keeps its beams until the read ends or times out.
- A length's decimal places are counted once any exponent is applied, and without zeros at the end. So `1.5e3` is a length, and `5.551115123125783e-17`, which has 32 places, isn't.
- A flip can be measured any number of times, even after a later datum flip was released and reported `untouched` or `partial`.
- The `ERROR` for a mistyped reading says to measure again even if the flip had no reading. It doesn't say to stop an operation that's out.
- A mistyped reading that can't be saved gets `BYE save-failed`, as a valid one does.
- A beam that has released nothing has no ticket, so it can't be reported spoiled.
- A spoiled beam's `OPEN` needs the job file like any other, and a refusal for the file doesn't say that the beam is spoiled.
- A step that was reported `partial` stays fixed, even if a later release of it is reported `untouched`.
- `REVISED` has words for the operator only when a reading is discarded, so not when the flip that changed had none.
- A revision is logged once it's saved. So a crash or a failing disk at that moment can leave one saved without its line.
- A token that's listed but has a space in it can never sign in, and the server starts all the same.
- Wrong tokens are slowed down (`try-later`) only if they come from a public address and are under 16 bytes.
