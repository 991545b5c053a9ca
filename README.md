# Joint Cut Release Station

This is a TCP server for a timber framing shop. The shop lists the steps for cutting each beam's joints, and the server hands them to a saw station one at a time. Its purpose is to keep a beam from being cut twice, out of order or from the wrong end.

This page uses a few words in a fixed sense:
- A **job** is the list of operations for one beam. Each operation is a numbered **step**.
- A **datum** is the face or end of the beam that cuts are measured from.
- A **flip** is a step that turns the beam over or around. A plain flip keeps the datum, and a **datum flip** changes it. For a datum flip, the job gives a length to check afterward, and how far off it may be. The beam is **held**, and gets no further step, until the station sends a **reading** within that tolerance.
- A **ticket** is the number that the server gives a step each time that it **releases** it to a station. The station quotes the ticket when it acknowledges the step, so an old message can't be taken for a new one. Until then, the step is **outstanding**.
- A station **drops** when its connection ends. Any step that it had outstanding is then **in doubt**, and the server asks what happened before it releases anything more for that beam.

## Trying it
From the top of the project, build the server and start it on a copy of the sample job:

    stet build
    mkdir tmp/trial
    cp -r jobs tmp/trial/jobs
    export STATIONS=saw-1:change-this-secret-token
    tmp/main --listen 127.0.0.1:9000 --jobs tmp/trial/jobs --data tmp/trial/data

In another terminal, play the saw station. Connect with `nc 127.0.0.1 9000`, and type what follows each `>`. The other lines are the server's replies. Here the server refuses the cut that follows a datum flip, until the flip is measured:

    > HELLO saw-1 change-this-secret-token
    WELCOME saw-1
    > OPEN post-1
    OPENED post-1 done=0 total=5
    > NEXT post-1
    STEP post-1 ticket=1 step=1 op=cut datum=foot at=100 : tenon shoulder
    > ACK post-1 1
    OK post-1 done=1 total=5
    > NEXT post-1
    STEP post-1 ticket=2 step=2 op=datum_flip datum=head expect=3600 tolerance=1.5 : turn end for end, and measure head to shoulder
    > ACK post-1 2
    OK post-1 done=2 total=5
    > NEXT post-1
    REFUSED post-1 unmeasured ticket=2 step=2 datum=head expect=3600 tolerance=1.5 : the flip at step 2 needs a measurement within 1.5 mm of 3600
    > MEASURE post-1 2 3600.8
    CONFIRMED post-1
    > NEXT post-1
    STEP post-1 ticket=3 step=3 op=cut datum=head at=450 : brace mortise, 38 wide

Now hang up in the middle of that cut, with Ctrl-C, and connect again. The server asks what became of the cut. You report that it was partly made, so it's released again under a new ticket:

    > HELLO saw-1 change-this-secret-token
    WELCOME saw-1
    > OPEN post-1
    ASK post-1 dropped=saw-1 ticket=3 step=3 op=cut datum=head at=450 : brace mortise, 38 wide
    > REPORT post-1 3 partial
    OK post-1 done=2 total=5
    > NEXT post-1
    STEP post-1 ticket=4 step=3 begun=yes op=cut datum=head at=450 : brace mortise, 38 wide
    > ACK post-1 4
    OK post-1 done=3 total=5

Now the drawing changes. Stay connected, and edit tmp/trial/jobs/post-1.json to move the peg hole from 487.5 to 490. The beam stops until the station takes the new job:

    > NEXT post-1
    REFUSED post-1 job-changed : the job file has changed since work on this beam began, so put it back or REVISE the beam
    > REVISE post-1
    REVISED post-1 done=3 total=5 changed=5
    > NEXT post-1
    STEP post-1 ticket=5 step=4 op=flip : roll a quarter turn

With the word `next`, one line acknowledges a step and gets the following one:

    > ACK post-1 5 next
    STEP post-1 ticket=6 step=5 op=cut datum=head at=490 : peg hole
    > ACK post-1 6 next
    FINISHED post-1

Stop the server with Ctrl-C. It remembers that post-1 is finished, so delete tmp/trial before you try this again.

## Running it in a shop
Start the server in the same way, with the shop's own settings:
- `--listen` is the address that stations connect to. Traffic isn't encrypted, so keep it on the shop's own network.
- `--jobs` is the folder where the shop puts its [job files](#job-files).
- `--data` is the folder where progress is saved, which is `data` if you leave it out. Progress that an earlier version saved still opens, but an earlier version may refuse what this one has saved.
- `STATIONS` lists the stations as `name:token` pairs, with commas between them. A token is a station's password, so give each a random one of 16 bytes or more, with no spaces. A shorter one gets `BYE bad-token`, even if it's listed. The server doesn't start unless every name is 1 to 64 of `a-z`, `0-9`, `-` and `_`.
- `DATA_THERE=1` should be set after the first start. The server then refuses to start if the data folder has no saved progress, as when it's run from the wrong place. Without it, the server only logs a warning, and releases every beam again from its first step.

## Limits, and what a shop should do
- **A reading that got no reply may be lost.** The earlier reading then stands, also at another station, and `OPEN` doesn't show it. Before the next cut, have whichever station takes the beam measure the flip again.
- **A `MEASURE` line that isn't UTF-8, or is too long, doesn't count as a mistyped reading.** That can happen if a station sends `3590½` in Latin-1. The line gets `BYE bad-request`, an earlier good reading stands, and the next connection is given the cut. Set the stations to send UTF-8, and measure again whenever a `MEASURE` gets `BYE`.
- **A bad reading is refused while a later datum flip is outstanding or in doubt.** If that flip is then reported `untouched`, the earlier good reading stands, even for a cut that `REVISE` puts in the flip's place. Send the refused reading again after the `REPORT`, and before `NEXT`.
- **Renaming a job file starts the timber again.** The server takes the new name for a new beam, so it releases step 1 and skips the question about any drop. Keep a file's name until its timber is finished. If the drawing changes, edit the file and send `REVISE`.
- **A name can't be used for a second piece, and old beams stay in memory.** A beam's record is kept for good, even if its file is removed, so a new piece under a finished beam's name would be called finished. Give each piece a name of its own, such as one with the order's number in it. If the log warns that memory is filling, give the server more.
- **A mistaken `ACK` or `REPORT` can't be taken back.** Have the operator look at the timber before sending either. If a wrong one was sent, stop and bring the timber into line with the record by hand, or report the beam `spoiled`.
- **A line has at most 1,024 bytes, and must arrive within 30 seconds of its start.** A longer or slower line ends the connection, and so does a blank one. That counts as a drop, and a line that's cut off before its newline isn't carried out. Have the stations send whole lines, and not each key as it's pressed, and use `PING` to keep a connection alive.
- **The data folder mustn't be edited, or moved while the server runs.** Either can get a cut released twice, even with `DATA_THERE=1`. To move or copy the folder, stop the server first and take all of it.
- **Wrong tokens from the shop's network aren't slowed or logged.** Only a token's length and randomness stop guessing, and the one in the example above is long enough to be accepted. Replace it with a random token for each station, such as `openssl rand -hex 16` prints.

## Job files
The shop puts a file named `BEAM.json` in the jobs folder for each piece of timber, at any time. [jobs/post-1.json](jobs/post-1.json) is an example. It has the `datum` that the beam starts on, and 1 to 1,000 `operations`. Each of those has an `op`, and an `instruction` of up to 200 bytes for the operator.

| `op` | Other fields | Rule |
|-|-|-|
| `cut` | `datum`, `at_mm` | `datum` has to be the one that the beam is on by then. |
| `flip` | | It keeps the datum, and needs no measurement. |
| `datum_flip` | `datum`, `expect_mm`, `tolerance_mm` | It changes the datum, and has to be measured. |

Every field is required, and an unknown one is refused. Lengths are in millimeters, with up to 20 decimal places, and within 1,000,000 of zero. Each is rounded once, from its digits, to the nearest thousandth, with halves away from zero. Every limit, comparison and reply uses the rounded value. The names of beams, datums and stations are 1 to 64 of `a-z`, `0-9`, `-` and `_`. A file may be up to 1 MiB.

The file is read for each `OPEN`, `NEXT`, `ACK … next` and `REVISE`, and a step is released, or a beam called finished, only while it describes the job that the beam has. Spacing makes no difference. Until the first release, a correction is taken by the next `OPEN`. After that, only `REVISE` takes one. A file that can't be read within ten seconds gets `bad-job`, and no other connection waits for it. An acknowledgment, `REPORT`, `MEASURE` and `CLOSE` never depend on the file, and a dropped operation is asked about from the saved job, whatever has become of the file.

## The protocol
Each request is a line, and gets one line back. In a reply, what follows the first ` : ` is for the operator. The station asks for each step, and none is sent unasked.

| Request | Reply | What it does |
|-|-|-|
| `HELLO station token` | `WELCOME` | This signs in, and has to come first. It ends the station's earlier connection. |
| `OPEN beam` | `OPENED` or `ASK` | This takes the beam for this connection. `ASK` gives the operation that a station dropped with, and needs a `REPORT`. For a spoiled beam, `OPENED` has `spoiled=yes` after `total`, and words for the operator. |
| `NEXT beam` | `STEP` or `FINISHED` | This releases the next operation. |
| `ACK beam ticket` | `OK` | This acknowledges that the operation has been carried out. |
| `ACK beam ticket next` | `STEP` or `FINISHED` | This does what `ACK` and then `NEXT` would. See [Acknowledging and going on](#acknowledging-and-going-on). |
| `MEASURE beam ticket mm` | `CONFIRMED` or `HELD` | This measures the last datum flip that's done, under its ticket. See [Measuring](#measuring). |
| `REPORT beam ticket outcome` | `OK` | This says what became of an operation, after `ASK` or in place of `ACK`, or that the beam is spoiled. |
| `REVISE beam` | `REVISED` | This makes the job in the file the beam's job, and takes the beam for this connection, which needn't `OPEN` it first. See [Revising a job](#revising-a-job). |
| `CLOSE beam` | `CLOSED` | This lets another station open the beam, as disconnecting also does. |
| `PING` | `PONG` | Send it during a long cut, since ten silent minutes count as a drop. |

The outcome `done` counts as an acknowledgment. After `untouched` or `partial`, the same step is released again, and after `partial` it's marked `begun=yes`. `spoiled` stops the beam for good. Between operations, it may be reported under any ticket that the beam has issued, even if the beam is held or finished, and leaves the count of steps done alone. Reporting a spoiled beam `spoiled` gets `REFUSED beam spoiled`, whatever the ticket, unless `not-open` applies.

Any request about a beam may get `REFUSED beam code`, which changes nothing, except that the acknowledgment in an `ACK … next` may have counted:

| Code | Why |
|-|-|
| `unmeasured`, `out-of-tolerance` | A datum flip isn't confirmed. The reply gives its ticket, what's expected and any reading so far. |
| `outstanding` | An operation hasn't been acknowledged. |
| `in-doubt` | The question about a drop hasn't been answered. |
| `already-done`, `stale-ticket`, `wrong-flip` | The ticket is a repeat, is out of date, or isn't the flip that can be measured. |
| `not-open`, `busy` | This connection doesn't have the beam, or another one does. `REVISE` gets `not-open` for a beam that has never been opened. |
| `no-job`, `bad-job`, `job-changed` | The job file is missing, is invalid or unreadable, or no longer describes the beam's job. `NEXT` gets these only if nothing else is in its way, and the station keeps the beam. |
| `rewrites-work` | The file given to `REVISE` changes or lacks a fixed step. The reply gives the first. |
| `spoiled` | The beam was reported spoiled. |

A malformed argument gets `ERROR bad-arguments`, which changes nothing unless it's for a [mistyped reading](#measuring). `BYE code` ends the connection, and its code is `bad-request`, `bad-token`, `try-later`, `replaced`, `idle`, `full`, `stopping` or `save-failed`. After `BYE` or a lost reply, connect again and `OPEN` the beam, which says how many steps are done, or asks about the one that was out. It doesn't show a reading, so send an unanswered `MEASURE` again before `NEXT`, unless the flip has been revised since, when it needs a new reading.

### Measuring
The last datum flip that's done can be measured whatever cuts and plain flips are done, outstanding or in doubt, even on a finished beam. `MEASURE` is refused for any other ticket, for a beam that's spoiled or isn't open, and while a later datum flip is outstanding or in doubt. The reading is rounded as a job's lengths are, and one at the edge of the tolerance is within it. The latest counts, so a bad one after a good one holds the beam again. A reading still counts after a drop or a restart, and at another station, which may measure again.

A reading that's missing, malformed, out of range or followed by more words gets `ERROR bad-arguments`. If its beam and ticket would have been accepted with a valid reading, the flip also loses any reading that it had, good or bad, and is `unmeasured`. The reply then tells the operator to measure again.

A reading settles no operation. If one is outstanding or in doubt, `HELD` also tells the operator to stop. Its `ACK` or `REPORT` counts as usual, and `NEXT` gets `outstanding` or `in-doubt` until then. After that, the flip holds the beam.

**A later cut may have removed what was measured.** Check that it's still there before you measure again. Only a reading within tolerance lifts a hold, and once a later step is done or begun, `REVISE` can't change the flip's figures.

### Acknowledging and going on
`ACK beam ticket next` is a plain `ACK` and then a `NEXT`, with one reply. The word is in lower case, and a station may mix the two forms. Where a plain `ACK` would be refused, this gets the same refusal, and nothing changes. So a repeat gets `already-done`, and releases nothing.

Otherwise the acknowledgment is saved, and the reply is whatever `NEXT` gets. That's `REFUSED beam unmeasured` or `out-of-tolerance` if a datum flip holds the beam, and `no-job`, `bad-job` or `job-changed` if the file isn't in order. **After those five, the acknowledgment has counted.** Measure the flip or see to the file, and then send `NEXT`.

A crash can come between the two parts, and so can a new sign-in by the same station, which leaves the old connection with `not-open`. `OPEN` then says whether the step is done.

### Revising a job
The file still gives the whole job, from step 1. Steps may be changed, added, removed or reordered, even on a finished beam, except for those that are *fixed*:
- every step that's done
- a step that has been reported `partial` and isn't done
- the starting datum, which counts as step 0, once any step is fixed. A step that was released and reported `untouched` isn't.

A fixed step keeps its number and every field, with lengths compared after rounding. There's one exception. If the last step done is a datum flip, and no later step is fixed, its `expect_mm`, `tolerance_mm` and `instruction` may change. That discards its reading, even one that would pass, and the reply tells the operator to measure again. The flip isn't released again, and is measured under the ticket that it was made with. A flip that's left alone keeps its reading, good or bad.

In the reply, `changed` is the first step that differs, or that only one of the jobs has. It's `none` if they're the same, so a retry is harmless. Tickets go on counting. Each revision that changes the job writes a line to the server's log, which may put a long name in quotes:

    revised beam=post-1 station=saw-1 step=5 discarded=none

`REVISE` gets the first of these refusals that applies: `not-open`, `busy`, `spoiled`, `outstanding` or `in-doubt`, `no-job` or `bad-job`, and `rewrites-work`. It gets `in-doubt` for a dropped operation even if nobody has been asked yet, so `OPEN` the beam and `REPORT` first.

## What's proved
These promises hold whatever stations ask, and in any order. They're about the beam's saved record, since nothing can show that a station's report or reading is true.

1. **No work goes past an unconfirmed flip.** No step is released, and no beam is called finished, unless every datum flip that's done has a reading within tolerance. Only a `MEASURE` under the flip's own ticket gives it a reading, and each that's taken replaces the one before.
2. **Steps come in order.** The step that's released is always the first that isn't done, and a step that's done stays done. A cut is released only from the datum that the beam is on.
3. **A beam has one step out at a time.** An acknowledgment advances the beam by one step, and only if it's for the outstanding ticket and comes from the connection that has the beam. A repeated or late one changes nothing.
4. **A dropped step is asked about.** A connection that takes over a beam with a step outstanding gets `ASK`, and nothing is released until a station sends a `REPORT`. Noticing the drop is only tested.
5. **A changed drawing isn't ignored.** A step is released only if the job that was just read from the file is the beam's job. Reading the file correctly is only tested.
6. **A revision keeps the work that's begun.** After the first release, only `REVISE` changes a job, and only between steps. It keeps every step that's done or was reported `partial`, except that it may change the figures and instruction of the datum flip that was just made. If it does, that flip loses its reading. A revision never lifts a hold.
7. **A spoiled beam stays spoiled,** and releases nothing more.
8. **Replies match the record.** Apart from refusals and errors, a reply about a beam is sent only after its change is saved, and says just what was saved. That this survives a power cut is only tested.
9. **The server never acts for a station.** Only a request from a station that has signed in changes a beam, and it changes only the beam that it names.

The proofs take the word of Stet's libraries, mainly that the store's tables work, that a change which succeeds is saved, and that the token check names the right station. They also take as given which connections are still there. They can't show that a reading which is sent after a revision was taken after it.

## What's only tested
The tests run the real server on a simulated network, disk and clock, and compare it with a plain model. Scripts also run the built program on real sockets, with the largest job and with fifty stations at once. Only tests show these things:
- A job file is read correctly, so that the job has the operations and lengths that the file holds at that moment.
- A length with more than three decimal places is rounded correctly, and a mistyped reading is told from a valid one.
- Each valid line is carried out and answered, and isn't wrongly refused. So an `ACK … next` goes on to its `NEXT`, an `OPEN` that should get `ASK` does, and a mistyped reading that should count does.
- The refusal that a station is sent is the right one, in the right words, and lengths are written correctly in replies.
- The server tells connections apart, notices a drop and frees that station's beams, even while the disk is failing or the job file is gone.
- What a station was told survives a crash, a power cut or a full disk, in the folder that `--data` names.
- A jobs folder that hangs stops neither the other stations nor a shutdown.
- A revision is logged.
- Signing in works as described, and a station's token isn't logged and makes no difference to what others are told. A bad name in `STATIONS` stops the server, with a message that quotes nothing from it.
- Guessing tokens from a public address gets `BYE try-later`. Clients that never sign in get `BYE full`, and don't crowd out the stations.

## For the next programmer
NOTES.md lists the rules that must always hold. Check a change with `stet prove --thorough`, and then `stet test --thorough --scripts`. The claims behind the promises above are beside the code, and `stet prove --list-claims` lists them.

| Where | What's there |
|-|-|
| src/job.stet, src/beam.stet | These have the rules for a job and for one beam's progress through it. |
| src/job_file.stet, src/rounding.stet, src/jobs_folder.stet | These give the format of a job file, and read it from the disk. |
| src/talk.stet, src/protocol.stet | These sign a station in, parse each line and pass it to its command. |
| src/precheck.stet | This refuses some requests early, so that they needn't wait for the disk. |
| src/commands.stet, src/replies.stet | These decide each request and word its reply. A command is proved to go ahead whenever the record and the job file allow, and to change nothing if it refuses. |
| src/state.stet, src/presence.stet | These hold the saved records, and know who is connected. The claims in src/main.stet about who may change a record cover all code except src/state.stet. |
| src/changes.stet | This checks every save against the record before it. The check is proved to pass, and also runs. It can't see the request. |
| src/wording.stet, src/model.tests | These spell out the replies and the rules again, for claims and tests. Like src/changes.stet, they're kept apart from the code that they check. |
| src/scenes, test | These have the simulated tests, with a file for each subject, and the scripts. |
