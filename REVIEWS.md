# Reviews

## 2027-01-06, at e3755cb
**No bug found.**

### What was tried
All of this was run against the built server, on real sockets.
- `ACK … next` repeated, late, in doubt, after a datum flip, pipelined, cut off mid-line, just before a hang-up, and with the job file changed or gone.
- Readings at the edges of a tolerance and of rounding, and odd or huge numbers and tickets.
- Job files that were cut short, doubled, deeply nested or in UTF-16, or had repeated fields or odd instructions. A link, a pipe and a folder in a file's place, and a jobs folder that was replaced while in use.
- Strangers, another station's token, long lines, a second sign-in, and odd values of `STATIONS`.
- Ten stations racing for 30 beams of 200 steps, through drops and 35 restarts. Each of the 6,000 steps arrived once and in order, and none before its flip was measured.
- A second server on the same data, and each saved file cut short, damaged or removed.
- The largest job (1,000 steps, 1 MiB), which took 10 ms a step. With 20,500 beams saved, a restart took under a second.

A jobs folder that hangs, a full disk, a power cut, the ten-minute limit and a public address weren't tried.

### For the owner to decide
These could hurt a user, worst first. README.md or NOTES.md allows all but 6, which takes outside interference with the saved files. Each beam's file is a copy of jobs/post-1.json. In 1 to 3, two steps are done, and `MEASURE a 2 3600` got `CONFIRMED`.

1. **A bad reading sent while a step is out or in doubt is forgotten.** `NEXT a` releases step 3, and the station drops. After `OPEN a`, `MEASURE a 2 3590` gets `REFUSED a in-doubt`. After `REPORT a 3 untouched`, `NEXT a` releases the cut, though the last measurement sent was 10 mm off and no reply said to send it again. It's the same without the drop, where the refusal is `outstanding`. Should that reading hold the beam, or the refusal say to measure again?
2. **So is one that gets `ERROR`.** `MEASURE a 2 3590,5` gets `ERROR bad-arguments`, as does `3590000`, and `NEXT a` then releases the cut. Should a reading that can't be taken cancel the earlier one?
3. **So is one that a drop cuts off.** saw-1 sends `MEASURE a 2 3590`, and drops before the newline. saw-2 gets `OPENED a done=2 total=5`, and then the cut. README.md says to send the reading again, but saw-2 can't know of it. This follows from the settled rule that a reading still counts at another station. Should it also count after a drop?
4. **A second piece of timber with a used name is called finished.** Finish `e`, remove its file, and later add the same file for a new piece. `OPEN e` gets `done=5 total=5`, and `NEXT e` gets `FINISHED e`, with nothing cut. Should there be a way to retire a name?
5. **Without `DATA_THERE=1`, the wrong data folder starts every beam again.** Restarted with another `--data`, the server released step 1 of a beam that had two steps done. Only the log has a warning. Should it be the first start that needs a setting?
6. **Interfering with the saved files can get a cut released twice,** even with `DATA_THERE=1`. Should README.md say how to move and back up the data?
   - Move `data` aside while the server runs, and put a copy in its place. `NEXT m` and `ACK m 1`, sent at once, got `STEP` and `OK`. After a restart, step 1 was released again, and the log had no word of the move. When they were sent 0.3 seconds or more after the swap, the server logged it and answered `BYE save-failed`.
   - Kill the server, and cut off the second half of the records in data/state.1. It starts, logs that it removed an incomplete line, and releases steps that were done. After a clean stop, it refuses to start on such a file.
7. **Guessing tokens from a local address isn't slowed or logged.** 2,000 wrong tokens took 0.2 seconds. That's harmless with random tokens, but the one in README.md's example is long enough to be accepted. Should wrong tokens be logged?

## 2027-01-06, second review, at 4beed54
**No bug found.**

### What was tried
This looked where the first review didn't, again on the built server and real sockets.
- A job file whose reads hang (delayed by strace), with over 50 stations waiting, through an `ACK … next`, a second sign-in and a shutdown.
- Writes that fail (by a limit on file size), syncs that are slow or fail while a station signs in again, and memory that fills. Each was followed by a kill and a restart.
- The ten-minute limit in real time, with and without `PING`. Lines that arrive slowly, a station that never reads, a half-closed connection, and 300 strangers that each send half a `HELLO`.
- Data saved by the first version (bb78e17), with beams that were held, confirmed, mid-cut, partly cut and spoiled. A handover to a new process mid-cut, by `STET_TAKE_OVER`. Jobs and data folders reached through links, with the jobs link switched while in use.
- 32 odd job files, with a byte-order mark, Latin-1, line breaks in field names, fields repeated under an escaped name, 90,000 fields, huge exponents or a million digits.
- 81,907 random requests from two stations on 400 beams, with edited and removed files, `REVISE`, reconnections and 69 kills. Each reply's kind, refusal code and progress, and each release's ticket and step, agreed with a separate model.

A power cut, a disk that's really full, a pulled cable and a public address weren't tried.

### For the owner to decide
These could hurt a user, worst first, and are numbered on from the list above. None breaks a rule in README.md or NOTES.md. Each beam's file is a copy of jobs/post-1.json. In 8 to 12, two steps are done, and `MEASURE a 2 3600` got `CONFIRMED`.

8. **A mistaken `ACK` or `REPORT` can't be corrected, and a beam can't be called spoiled between steps.** After `NEXT a` and `ACK a 3`, both `REPORT a 3 partial` and `REPORT a 3 spoiled` get `already-done`, and the beam goes on to `FINISHED`. After `REPORT a 3 untouched`, `REPORT a 3 partial` gets `stale-ticket`, and the cut is released again without `begun=yes`. A beam that measures 100 mm short is held, but `REPORT a 2 spoiled` gets `already-done`. Should a station be able to stop a beam at any time?
9. **After a plain flip, a bad reading no longer holds the first cut from the new datum.** With steps 3 and 4 swapped in the file, release and acknowledge the quarter turn. `MEASURE a 2 3590` gets `wrong-flip`, and `NEXT a` releases the cut at 450. Should a flip be measurable until a cut has been released after it?
10. **A bad reading can be lost even though its whole line was sent.** As in 3, README.md says to send it again, but another station can't know of it. In each case here, the next connection got `OPENED` and then the cut. Should a reading be needed again after a drop?
    - The save fails, so `MEASURE a 2 3590` gets `BYE save-failed`.
    - saw-1 sends `PING`, `PING` and that reading together, and hangs up without reading the replies. It was lost in 14 tries of 20. Sent alone, it was never lost.
    - The reading is sent behind an `OPEN` whose file hangs, and the station signs in again meanwhile.
11. **Renaming a job file starts the timber again, and skips the question about a drop.** Drop with step 3 out, and rename a.json to a2.json, as a shop might for a new drawing. `OPEN a2` gets `done=0`, and `NEXT a2` releases step 1 from `foot`, though the timber has been turned. The server can't tell this from a new piece. Should README.md warn against it?
12. **`OPEN` doesn't say that a beam is spoiled.** After `NEXT a` and `REPORT a 3 spoiled`, it gets `OPENED a done=2 total=5`, as a sound beam does. `NEXT` is refused, but by then the timber may be on the saw. Should `OPENED` say so?
13. **A line has to arrive within 30 seconds, which README.md doesn't say.** `ACK a 1 next`, sent at one character every three seconds, got `BYE idle`. A pendant that sends each key as it's pressed could lose a reading that way, as in 3. Should the limit be stated, or longer?
14. **Old beams fill memory for good.** With `STET_MEMORY=64M`, after 128 beams of 1,000 long steps, a new beam's `OPEN` and another station's `HELLO` got `BYE save-failed`, though those beams' files had been removed. The log warned at half full. That's far off with ordinary jobs and memory, but it's another reason to retire names, as in 4.
