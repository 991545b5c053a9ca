# Reviews

## 2027-01-06, at e3755cb
**No bug found.**

### What was tried
All of this was run against the built server, on real sockets.
- `ACK … next` repeated, late, in doubt, after a datum flip, pipelined, cut off mid-line, just before a hang-up, and with the job file changed or gone.
- Readings at the edges of a tolerance and of rounding, and odd or huge numbers and tickets.
- Job files that were cut short, doubled, deeply nested or in UTF-16, or had repeated fields or odd instructions. A link, a pipe and a folder in a file's place, and a jobs folder that was replaced while in use.
- Strangers, another station's token, long lines, a second sign-in, and odd values of `STATIONS`.
- Ten stations racing for 30 beams of 200 steps, through drops and 35 restarts. Each of the 6,000 steps arrived once and in order, and none before its flip was measured.
- A second server on the same data, and each saved file cut short, damaged or removed.
- The largest job (1,000 steps, 1 MiB), which took 10 ms a step. With 20,500 beams saved, a restart took under a second.

A jobs folder that hangs, a full disk, a power cut, the ten-minute limit and a public address weren't tried.

### For the owner to decide
These could hurt a user, worst first. README.md or NOTES.md allows all but 6, which takes outside interference with the saved files. Each beam's file is a copy of jobs/post-1.json. In 1 to 3, two steps are done, and `MEASURE a 2 3600` got `CONFIRMED`.

1. **A bad reading sent while a step is out or in doubt is forgotten.** `NEXT a` releases step 3, and the station drops. After `OPEN a`, `MEASURE a 2 3590` gets `REFUSED a in-doubt`. After `REPORT a 3 untouched`, `NEXT a` releases the cut, though the last measurement sent was 10 mm off and no reply said to send it again. It's the same without the drop, where the refusal is `outstanding`. Should that reading hold the beam, or the refusal say to measure again?
2. **So is one that gets `ERROR`.** `MEASURE a 2 3590,5` gets `ERROR bad-arguments`, as does `3590000`, and `NEXT a` then releases the cut. Should a reading that can't be taken cancel the earlier one?
3. **So is one that a drop cuts off.** saw-1 sends `MEASURE a 2 3590`, and drops before the newline. saw-2 gets `OPENED a done=2 total=5`, and then the cut. README.md says to send the reading again, but saw-2 can't know of it. This follows from the settled rule that a reading still counts at another station. Should it also count after a drop?
4. **A second piece of timber with a used name is called finished.** Finish `e`, remove its file, and later add the same file for a new piece. `OPEN e` gets `done=5 total=5`, and `NEXT e` gets `FINISHED e`, with nothing cut. Should there be a way to retire a name?
5. **Without `DATA_THERE=1`, the wrong data folder starts every beam again.** Restarted with another `--data`, the server released step 1 of a beam that had two steps done. Only the log has a warning. Should it be the first start that needs a setting?
6. **Interfering with the saved files can get a cut released twice,** even with `DATA_THERE=1`. Should README.md say how to move and back up the data?
   - Move `data` aside while the server runs, and put a copy in its place. `NEXT m` and `ACK m 1`, sent at once, got `STEP` and `OK`. After a restart, step 1 was released again, and the log had no word of the move. When they were sent 0.3 seconds or more after the swap, the server logged it and answered `BYE save-failed`.
   - Kill the server, and cut off the second half of the records in data/state.1. It starts, logs that it removed an incomplete line, and releases steps that were done. After a clean stop, it refuses to start on such a file.
7. **Guessing tokens from a local address isn't slowed or logged.** 2,000 wrong tokens took 0.2 seconds. That's harmless with random tokens, but the one in README.md's example is long enough to be accepted. Should wrong tokens be logged?
