# Notes

## Open questions about the spec
- **Should a weak or unusable entry in `STATIONS` be refused?** Here a token under 16 bytes only gets a warning in the log, though a four-digit one can be guessed in under a second on the shop's network. A name such as `Saw-1`, or a token with a space, gets no warning, and that station can never sign in. The alternative is to refuse short tokens at `HELLO` and bad names at startup, which would stop a shop that has them today.
- **Does an unmeasured flip hold later flips, as well as later cuts?** Here it does, since a second flip would take away the position that has to be measured. A beam that ends with such a flip isn't finished until it's measured.
- **What if a good measurement is followed by a bad one?** Here the latest counts, so the beam is held again.
- **Does a measurement still count once the beam moves to another station?** Here it does, since it belongs to the flip. The new station may measure again if no later step is done or outstanding.
- **Who may say what happened after a drop?** Here, whichever station opens the beam next, since the saw that dropped may be broken.
- **Is the next operation pushed after an acknowledgment?** Here the station asks for it, so that it can stop between two steps and there's a request to refuse.

## Rules that must always hold
1. After a flip that changes the datum, nothing more is released unless that flip's latest reading, rounded, is within tolerance. Acknowledging the flip is never enough, and the refusal says what's missing.
2. A beam's operations are released in the job's order. None is skipped, and one that's done is never released again.
3. A beam has at most one operation outstanding, and only one station works on it at a time.
4. A repeated or late acknowledgment never advances a beam.
5. If a station drops mid-operation, whoever opens that beam next is asked what happened, whatever became of the job file, and nothing is released until they answer.
6. Whatever the server has told a station still holds after a crash or a power cut.
7. A released cut is measured from the datum that the beam is on.
8. A request changes only the beam that it names. The server never reports, measures or acknowledges on a station's behalf.
9. A job is fixed once work begins, and a spoiled beam stays spoiled.
10. A connection that has ended keeps no beam from another station, whatever the disk was doing when it ended.
11. A step is released only if the job file, read for that request, still describes the beam's job.

## Other rules
- A `NEXT` that's refused for something other than the file is answered at once, even while the jobs folder hangs.
- An `OPEN` always reads the file first, so while the jobs folder hangs, its `ASK` comes after ten seconds.
- A station that drops while its `OPEN` or `NEXT` waits for a job file keeps its beams until that wait ends, which is ten seconds at most.
- To change the rest of the work after a beam's first release, or a wrong expected measurement, issue the remaining steps under a new name.
- A beam's name can't be used for a second piece of timber. Its record is kept for good, even if its file is removed.
- `NEXT` never sends an outstanding operation a second time, so a retry can't be taken for a new cut.
- A flip can be measured only after it's acknowledged or reported done, and then any number of times.
- A length's decimal places are counted once any exponent is applied, and without zeros at the end. So `1.5e3` is a length, and `5.551115123125783e-17`, which has 32 places, isn't.
- A `MEASURE` that gets `ERROR` isn't a reading, so an earlier good one still stands.
- A station may have several beams open at once.
- A station that can't tell what happened leaves the question unanswered, and may `CLOSE` the beam. Whoever opens it next is asked.
- A restart of the server counts as a drop of every station.
- A line that a drop cuts off before its newline isn't carried out.
- Wrong tokens are slowed down (`try-later`) only if they come from a public address and are under 16 bytes. On the shop's own network, only a token's length and randomness stop guessing.
