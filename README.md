# Joint Cut Release Station

A TCP server that feeds each timber beam's operations to saw stations, one at a time. After a flip that changes the datum, it holds the beam until the flip is confirmed by measurement. If a station drops mid-cut, it asks what happened before it releases anything more. A job can be corrected partway, so long as that keeps the work that's been begun.

## Running it
    stet build
    STATIONS=saw-1:change-this-secret-token tmp/main --listen 127.0.0.1:9000 --jobs jobs

`STATIONS` lists the stations as `name:token` pairs, with commas between them. Give each a random token of 16 bytes or more, with no spaces. A shorter one gets `BYE bad-token`, even if it's listed. The server doesn't start unless every name is 1 to 64 of `a-z`, `0-9`, `-` and `_`. Traffic isn't encrypted, so keep it on the shop's own network. Progress is saved in `data`, or the folder that `--data` names.

After the first start, set `DATA_THERE=1` as well. The server then refuses to start if that folder has no saved progress, as when it's run from the wrong place. Without it, the server only logs a warning, and releases every beam again from its first step.

Progress that an earlier version saved still opens, but an earlier version may refuse what this one has saved.

Try it with `nc 127.0.0.1 9000`, and type the lines marked `>`:

    > HELLO saw-1 change-this-secret-token
    WELCOME saw-1
    > OPEN post-1
    OPENED post-1 done=0 total=5
    > NEXT post-1
    STEP post-1 ticket=1 step=1 op=cut datum=foot at=100 : tenon shoulder
    > ACK post-1 1
    OK post-1 done=1 total=5
    > NEXT post-1
    STEP post-1 ticket=2 step=2 op=datum_flip datum=head expect=3600 tolerance=1.5 : turn end for end, and measure head to shoulder
    > ACK post-1 2
    OK post-1 done=2 total=5
    > NEXT post-1
    REFUSED post-1 unmeasured ticket=2 step=2 datum=head expect=3600 tolerance=1.5 : the flip at step 2 needs a measurement within 1.5 mm of 3600
    > MEASURE post-1 2 3600.8
    CONFIRMED post-1
    > NEXT post-1
    STEP post-1 ticket=3 step=3 op=cut datum=head at=450 : brace mortise, 38 wide

Now hang up in the middle of that cut, and connect again:

    > HELLO saw-1 change-this-secret-token
    WELCOME saw-1
    > OPEN post-1
    ASK post-1 dropped=saw-1 ticket=3 step=3 op=cut datum=head at=450 : brace mortise, 38 wide
    > REPORT post-1 3 partial
    OK post-1 done=2 total=5
    > NEXT post-1
    STEP post-1 ticket=4 step=3 begun=yes op=cut datum=head at=450 : brace mortise, 38 wide
    > ACK post-1 4
    OK post-1 done=3 total=5

Now the drawing changes. In jobs/post-1.json, move the peg hole from 487.5 to 490:

    > NEXT post-1
    REFUSED post-1 job-changed : the job file has changed since work on this beam began, so put it back or REVISE the beam
    > REVISE post-1
    REVISED post-1 done=3 total=5 changed=5
    > NEXT post-1
    STEP post-1 ticket=5 step=4 op=flip : roll a quarter turn

With the word `next`, one line acknowledges a step and gets the following one:

    > ACK post-1 5 next
    STEP post-1 ticket=6 step=5 op=cut datum=head at=490 : peg hole
    > ACK post-1 6 next
    FINISHED post-1

## Limits, and what a shop should do
- **A reading that got no reply may be lost.** The earlier reading then stands, also at another station, and `OPEN` doesn't show it. Before the next cut, have whichever station takes the beam measure the flip again.
- **A `MEASURE` line that isn't UTF-8, or is too long, doesn't count as a mistyped reading.** That can happen if a pendant sends `3590½` in Latin-1. The line gets `BYE bad-request`, an earlier good reading stands, and the next connection is given the cut. Set the stations to send UTF-8, and measure again whenever a `MEASURE` gets `BYE`.
- **A bad reading is refused while a later datum flip is outstanding or in doubt.** If that flip is then reported `untouched`, the earlier good reading stands, even for a cut that `REVISE` puts in the flip's place. Send the refused reading again after the `REPORT`, and before `NEXT`.
- **Renaming a job file starts the timber again.** The server takes the new name for a new beam, so it releases step 1 and skips the question about any drop. Keep a file's name until its timber is finished. If the drawing changes, edit the file and send `REVISE`.
- **A name can't be used for a second piece, and old beams stay in memory.** A beam's record is kept for good, even if its file is removed, so a new piece under a finished beam's name would be called finished. Give each piece a name of its own, such as one with the order's number in it. If the log warns that memory is filling, give the server more.
- **A mistaken `ACK` or `REPORT` can't be taken back.** Have the operator look at the timber before sending either. If a wrong one was sent, stop and bring the timber into line with the record by hand, or report the beam `spoiled`.
- **A line has at most 1,024 bytes, and must arrive within 30 seconds of its start.** A longer or slower line ends the connection, and so does a blank one. That counts as a drop, and a line that's cut off before its newline isn't carried out. Have the stations send whole lines, and not each key as it's pressed, and use `PING` to keep a connection alive.
- **The data folder mustn't be edited, or moved while the server runs.** Either can get a cut released twice, even with `DATA_THERE=1`. To move or copy the folder, stop the server first and take all of it.
- **Wrong tokens from the shop's network aren't slowed or logged.** Only a token's length and randomness stop guessing, and the one in the example above is long enough to be accepted. Replace it with a random token for each station, such as `openssl rand -hex 16` prints.

## Job files
The shop puts a file named `BEAM.json` in the jobs folder for each piece of timber, at any time. [jobs/post-1.json](jobs/post-1.json) is an example. It has the `datum` that the beam starts on, and 1 to 1,000 `operations`. Each of those has an `op`, and an `instruction` of up to 200 bytes for the operator.

| `op` | Other fields | |
|-|-|-|
| `cut` | `datum`, `at_mm` | `datum` has to be the one that the beam is on by then. |
| `flip` | | It keeps the datum, and needs no measurement. |
| `datum_flip` | `datum`, `expect_mm`, `tolerance_mm` | It changes the datum, and has to be measured. |

Every field is required, and an unknown one is refused. Lengths are in millimeters, with up to 20 decimal places, and within 1,000,000 of zero. Each is rounded once, from its digits, to the nearest thousandth, with halves away from zero. Every limit, comparison and reply uses the rounded value. The names of beams, datums and stations are 1 to 64 of `a-z`, `0-9`, `-` and `_`. A file may be up to 1 MiB.

The file is read for each `OPEN`, `NEXT`, `ACK … next` and `REVISE`, and a step is released, or a beam called finished, only while it describes the job that the beam has. Spacing makes no difference. Until the first release, a correction is taken by the next `OPEN`. After that, only `REVISE` takes one. A file that can't be read within ten seconds gets `bad-job`, and no other connection waits for it. An acknowledgment, `REPORT`, `MEASURE` and `CLOSE` never depend on the file, and a dropped operation is asked about from the saved job, whatever has become of the file.

## The protocol
Each request is a line, and gets one line back. In a reply, what follows the first ` : ` is for the operator. Each release of an operation has a new *ticket*, which the station quotes when it speaks of that release.

| Request | Reply | |
|-|-|-|
| `HELLO station token` | `WELCOME` | This comes first. It ends the station's earlier connection. |
| `OPEN beam` | `OPENED` or `ASK` | Takes the beam for this connection. `ASK` gives the operation that a station dropped with, and needs a `REPORT`. For a spoiled beam, `OPENED` has `spoiled=yes` after `total`, and words for the operator. |
| `NEXT beam` | `STEP` or `FINISHED` | Releases the next operation. |
| `ACK beam ticket` | `OK` | Says that it has been carried out. |
| `ACK beam ticket next` | `STEP` or `FINISHED` | Does what `ACK` and then `NEXT` would. See [Acknowledging and going on](#acknowledging-and-going-on). |
| `MEASURE beam ticket mm` | `CONFIRMED` or `HELD` | Measures the last datum flip that's done, under its ticket. See [Measuring](#measuring). |
| `REPORT beam ticket outcome` | `OK` | Says what became of an operation, after `ASK` or in place of `ACK`, or that the beam is spoiled. |
| `REVISE beam` | `REVISED` | Makes the job in the file the beam's job, and takes the beam for this connection, which needn't `OPEN` it first. See [Revising a job](#revising-a-job). |
| `CLOSE beam` | `CLOSED` | Lets another station open the beam, as disconnecting also does. |
| `PING` | `PONG` | Send it during a long cut, since ten silent minutes count as a drop. |

The outcome `done` counts as an acknowledgment. After `untouched` or `partial`, the same step is released again, and after `partial` it's marked `begun=yes`. `spoiled` stops the beam for good. Between operations, it may be reported under any ticket that the beam has issued, even if the beam is held or finished, and leaves the count of steps done alone. Reporting a spoiled beam `spoiled` gets `REFUSED beam spoiled`, whatever the ticket, unless `not-open` applies.

Any request about a beam may get `REFUSED beam code`, which changes nothing, except that the acknowledgment in an `ACK … next` may have counted:

| Code | Why |
|-|-|
| `unmeasured`, `out-of-tolerance` | A datum flip isn't confirmed. The reply gives its ticket, what's expected and any reading so far. |
| `outstanding` | An operation hasn't been acknowledged. |
| `in-doubt` | The question about a drop hasn't been answered. |
| `already-done`, `stale-ticket`, `wrong-flip` | The ticket is a repeat, is out of date, or isn't the flip that can be measured. |
| `not-open`, `busy` | This connection doesn't have the beam, or another one does. `REVISE` gets `not-open` for a beam that has never been opened. |
| `no-job`, `bad-job`, `job-changed` | The job file is missing, is invalid or unreadable, or no longer describes the beam's job. `NEXT` gets these only if nothing else is in its way, and the station keeps the beam. |
| `rewrites-work` | The file given to `REVISE` changes or lacks a fixed step. The reply gives the first. |
| `spoiled` | The beam was reported spoiled. |

A malformed argument gets `ERROR bad-arguments`, which changes nothing unless it's for a [mistyped reading](#measuring). `BYE code` ends the connection, and its code is `bad-request`, `bad-token`, `try-later`, `replaced`, `idle`, `full`, `stopping` or `save-failed`. After `BYE` or a lost reply, connect again and `OPEN` the beam, which says how many steps are done, or asks about the one that was out. It doesn't show a reading, so send an unanswered `MEASURE` again before `NEXT`, unless the flip has been revised since, when it needs a new reading.

### Measuring
The last datum flip that's done can be measured whatever cuts and plain flips are done, outstanding or in doubt, even on a finished beam. `MEASURE` is refused for any other ticket, for a beam that's spoiled or isn't open, and while a later datum flip is outstanding or in doubt. The reading is rounded as a job's lengths are, and one at the edge of the tolerance is within it. The latest counts, so a bad one after a good one holds the beam again. A reading still counts after a drop or a restart, and at another station, which may measure again.

A reading that's missing, malformed, out of range or followed by more words gets `ERROR bad-arguments`. If its beam and ticket would have been accepted with a valid reading, the flip also loses any reading that it had, good or bad, and is `unmeasured`. The reply then tells the operator to measure again.

A reading settles no operation. If one is outstanding or in doubt, `HELD` also tells the operator to stop. Its `ACK` or `REPORT` counts as usual, and `NEXT` gets `outstanding` or `in-doubt` until then. After that, the flip holds the beam.

**A later cut may have removed what was measured.** Check that it's still there before you measure again. Only a reading within tolerance lifts a hold, and once a later step is done or begun, `REVISE` can't change the flip's figures.

### Acknowledging and going on
`ACK beam ticket next` is a plain `ACK` and then a `NEXT`, with one reply. The word is in lower case, and a station may mix the two forms. Where a plain `ACK` would be refused, this gets the same refusal, and nothing changes. So a repeat gets `already-done`, and releases nothing.

Otherwise the acknowledgment is saved, and the reply is whatever `NEXT` gets. That's `REFUSED beam unmeasured` or `out-of-tolerance` if a datum flip holds the beam, and `no-job`, `bad-job` or `job-changed` if the file isn't in order. **After those five, the acknowledgment has counted.** Measure the flip or see to the file, and then send `NEXT`.

A crash can come between the two parts, and so can a new sign-in by the same station, which leaves the old connection with `not-open`. `OPEN` then says whether the step is done.

### Revising a job
The file still gives the whole job, from step 1. Steps may be changed, added, removed or reordered, even on a finished beam, except for those that are *fixed*:
- every step that's done
- a step that has been reported `partial` and isn't done
- the starting datum, which counts as step 0, once any step is fixed. A step that was released and reported `untouched` isn't.

A fixed step keeps its number and every field, with lengths compared after rounding. There's one exception. If the last step done is a datum flip, and no later step is fixed, its `expect_mm`, `tolerance_mm` and `instruction` may change. That discards its reading, even one that would pass, and the reply tells the operator to measure again. The flip isn't released again, and is measured under the ticket that it was made with. A flip that's left alone keeps its reading, good or bad.

In the reply, `changed` is the first step that differs, or that only one of the jobs has. It's `none` if they're the same, so a retry is harmless. Tickets go on counting. Each revision that changes the job writes a line to the server's log, which may put a long name in quotes:

    revised beam=post-1 station=saw-1 step=5 discarded=none

`REVISE` gets the first of these refusals that applies: `not-open`, `busy`, `spoiled`, `outstanding` or `in-doubt`, `no-job` or `bad-job`, and `rewrites-work`. It gets `in-doubt` for a dropped operation even if nobody has been asked yet, so `OPEN` the beam and `REPORT` first.

## What's proved
These hold whatever stations ask, and in any order.

**One beam** (src/beam.stet, src/job.stet)
- As far as the beam's own record goes, an operation is released exactly when the connection that has the beam asks, a step remains, nothing is outstanding or in doubt, the beam isn't spoiled, and every datum flip so far has a reading within tolerance.
- Only a measurement under a flip's own ticket gives it a reading. Acknowledging it, or reporting it done, never does.
- A reading is taken exactly when it's for the last datum flip that's done, it comes from the connection that has the beam, the beam isn't spoiled, and no later datum flip is outstanding or in doubt. It replaces that flip's earlier reading, and neither advances the beam nor settles an operation. A mistyped one leaves the flip with none, and only a valid one within tolerance lifts a hold.
- What's released is the job's first operation that isn't done, under a new ticket. The count of those that are done never goes down.
- A released cut is measured from the datum of the last datum flip that was done, or else from the one that the beam started on.
- An acknowledgment advances the beam by one step, and only if it's for the outstanding ticket and comes from the connection that has the beam. Any other changes nothing.
- If another connection takes over a beam that has an operation outstanding, that operation is in doubt until it's reported on.
- The connection that has a beam can report it spoiled under its latest ticket, and between operations under any that it has issued. It then stays spoiled.
- After the first release, only a revision changes the job, and never while an operation is outstanding or in doubt.
- A revision keeps every cut and flip that's been made or begun, apart from the figures and instruction of the flip that was just made. Once there is such a step, it also keeps the datum that the beam is on.
- A revision never lifts a hold. A flip that it changes loses its reading, and every other keeps its own.

**Each request** (src/commands.stet, src/replies.stet). These are about the *command* that decides a request and words its reply. That a request gets as far as its command, and isn't wrongly refused on the way, is only tested. An `ACK … next` runs two commands, so its `ACK` stands even if its `NEXT` is refused.
- A command changes only the beam that it names, and only as asked. It goes ahead whenever the beam's record and any job file that it needs allow. If it refuses, it changes nothing.
- A connection that was replaced can change no beam.
- Given a valid job file, `OPEN` is refused as `busy` exactly when another connection has the beam and still counts as connected.
- If an operation was dropped and the beam isn't busy, `OPEN` answers `ASK` from the saved job, whatever the job file holds, and names the station that dropped. Any other `OPEN` needs a valid file, with the same job if work has begun, and never gets `ASK`.
- `OPENED`, `ASK`, `STEP`, `FINISHED`, `REVISED`, `OK`, `CONFIRMED` and `HELD` say just what's in the record that's saved, as src/wording.stet spells them out. A step has `begun=yes` from when it's reported `partial` until it's done, and `OPENED` has `spoiled=yes` exactly when the beam is spoiled.
- `NEXT` answers `STEP` or `FINISHED` exactly when the beam's record allows it and the job that was read from the file is the beam's. It's refused for the file only if nothing else is in its way.
- If only a flip is in the way of `NEXT`, the refusal gives that flip, what's expected and any reading so far.
- `REVISE` goes ahead exactly when none of its refusals applies, and otherwise gives the first that does. `rewrites-work` is for the first step that's wrongly changed, and `changed` is the first that differs. The operator is told to measure again exactly when a reading was discarded.

**The connection** (src/talk.stet, src/protocol.stet, src/main.stet)
- Requests are served only in the name of the station that the token check returned, and never for a token under 16 bytes.
- A line is never taken for a different request. It can reach only its own command, with the beam, ticket, reading or outcome that it gives. Telling a mistyped reading from a valid one is only tested.
- A `MEASURE` in UTF-8 with a well-formed beam and ticket is parsed as a request, whatever follows them. One whose reading is found to be mistyped is never confirmed, and its `ERROR` says to measure again only once the flip is saved with no reading.
- Any reply about a beam, other than a refusal or the usual `ERROR`, is that command's. It's sent at most once, and only after the change is saved.
- An `ACK … next` can do only what `ACK` and `NEXT` do. It reads the file, or releases a step, only once its acknowledgment is saved. Its reply is `NEXT`'s or a refusal, and never `OK`.
- A step is released only by a `NEXT` or an `ACK … next` that has itself read the beam's file, and found the beam's job there. A job is revised only by a `REVISE`, to the job that it has itself read from that file.
- A station stops counting as connected only if it signs in again, or the server finds that its connection is gone.
- Only the commands change a beam's record. So only a station's `REPORT` clears a doubt, and only its `MEASURE` gives a reading.

**Every save** (src/state.stet, src/changes.stet). These are proved for every change that the program makes, and are checked again as it runs.
- No beam is removed or set back, and no spoiled beam is revived.
- After the first release, a save that changes the job comes between operations, keeps the fixed steps as a revision has to, and releases, settles and measures nothing. It discards a reading exactly when it changes that flip.
- A beam isn't handed to another connection while the one that has it counts as connected. An operation is released, settled or measured, or a doubt cleared, only while one connected station has the beam before and after.
- An outstanding operation that changes hands is put in doubt. Outside a revision, only the last datum flip that's done gets or loses a reading, in a save that settles nothing, and never while a later one is outstanding or in doubt.

This check can't see the request, so by itself it can't tell a station's report, measurement or revision from one that the server made up in its name. The claims about the connection rule that out.

### Where the proofs stop
They take the word of Stet's libraries, mainly that the store's tables work and that a change which succeeds is saved. They also take as given which connections are still there. The last two rules about the connection cover all code except src/state.stet, which holds the records. Nothing can show that a station's report or measurement is true, or that a reading which it sends after a revision was taken after it.

These are only tested:
- That a job file is read correctly, so that the beam's job has the operations and lengths that the file holds at that moment. The proofs begin with the job as it was read.
- That input is split into lines, and that each valid line reaches its command and is answered. That includes an `ACK … next` going on to its `NEXT`.
- That the refusal which a station is sent is the right one. `OPEN`, `NEXT`, `REVISE` and a mistyped `MEASURE` can be turned away before their commands run. So this includes never refusing an `OPEN` that should get `ASK`, and never passing over a mistyped reading that should count.
- Telling connections apart, noticing that a station has dropped, and freeing its beams, even while the disk is failing or the job file is gone.
- That what a station was told survives a crash, a power cut or a full disk, in the folder that `--data` names.
- Rounding a length that has more than three decimal places, in a `MEASURE` or a job file.
- How a length is written in a reply, and the wording of refusals other than those for a flip.
- That a revision is logged.
- Signing in, and that a station's token isn't logged and makes no difference to what others are told.
- That a bad name in `STATIONS` stops the server, with a message that quotes nothing from it.
- That guessing from a public address gets `BYE try-later`, and that clients which never sign in get `BYE full` and don't crowd out the stations.
- That a jobs folder which hangs stops neither the other stations nor a shutdown.
