# Redundant channel voter
A TCP server for bench-testing three redundant controllers, on channels A, B and C. Each submits its pressures and valve decisions for a numbered cycle. The voter answers with the middle value or the majority, excludes a channel that drifts, and lets it back only after a clean probation. Without two healthy channels in agreement, the answer is the configured safe state. An operator can take a channel out of service, and can have the safe state latch until it's reset.

## Running it
    stet build
    export TOKENS=A:$(openssl rand -hex 16),B:$(openssl rand -hex 16),C:$(openssl rand -hex 16)
    tmp/main --listen 127.0.0.1:7400 --config plant.json --data data --timeout 1s

- **TOKENS** has each channel's secret, and may have one named `operator`. A token with any other name may only read. Nothing is encrypted, so keep the voter on the bench's own network.
- **--config** describes the plant, as [plant.json](plant.json) does: up to 1,000 pressures and valves, each with its safe value, and how long exclusion and probation take. It may also say `"latch": true` (see Trips).
- **--data** is a folder that keeps every result, the channels' standings and any trip across restarts. It belongs to one plant, whose tolerances and `latch` may change (see below). For a fresh run, use a new folder.
- **--timeout** is how long a cycle waits after its first healthy submission or, with no healthy channel, its first on probation. Make it longer than the controllers' period, so that one which runs early can't make the others late.

### Changing the config
At any start, you may switch `latch` on or off, and raise or lower any pressure's `tolerance` and `pair_tolerance`. The run goes on from the same cycle, with its standings and the open cycle's submissions. Whatever is voted or judged from then on goes by the new settings, including the open cycle and a late submission on probation. Switching the latch on trips nothing by itself, and **switching it off doesn't end a trip,** which still takes a RESET, and so an operator's token.

With any other difference, the voter exits with 2 and leaves the run as it was. That means a point that's added, dropped, renamed or moved, a safe value, `strikes_to_exclude` or `probation_cycles`.

A build from before this was allowed may refuse a folder whose config has changed, so copy the folder first if you may go back to one.

## The protocol
A request is one line, of up to 64 KB. The first has to be HELLO.

| Request | What it does |
|-|-|
| `HELLO token` | Signs in, and replies as STATUS does |
| `SUBMIT cycle values` | Submits for the cycle after the latest, and replies once that has a result. For a past cycle, it just gets that cycle's result |
| `ADOPT cycle values` | Starts an excluded channel's probation, if it repeats the latest STATE |
| `RESULT cycle` | Gets a published result |
| `STATUS` | Gets the latest result. Before cycle 1, that's cycle 0, the safe state |
| `RESET cycle` | Clears the trip that this cycle caused |
| `REMOVE channel` | Takes A, B or C out of service |
| `RESTORE channel` | Makes an out channel `excluded`, so that it can adopt |

The last three are only for the operator, and reply as STATUS does once they're saved.

The values are one `name=value` for each point, in any order. A valve is `open` or `closed`. A pressure is a decimal of up to three places, within ±10^12. Here A submits 50, B submits 50.2, and C says:

    SUBMIT 1 separator=58 inlet=closed blowdown=closed

Every reply but an error has these three lines:

    RESULT 1 triple A=agreed B=agreed C=outvoted separator=50.2 inlet=open blowdown=closed
    STANDING A=healthy B=healthy C=suspect:1/3
    STATE 1 separator=50.2 inlet=open blowdown=closed

- **RESULT** never changes. It says whether the cycle was voted as a `triple` or a `pair`, is `safe`, or was voted but `held` by a trip, and whether each channel `agreed`, was `outvoted`, was `unconfirmed` (no two agreed), was `missing`, or was `ignored` (it wasn't healthy).
- **STANDING** is how each channel stands now: `healthy`, `suspect:STRIKES/LIMIT` (which still counts as healthy), `excluded`, `probation:CLEAN/NEEDED` or `out`. During a trip, it ends with `tripped=CYCLE`.
- **STATE** is the latest result, which a returning controller has to adopt.

An error is one line, `ERR word`. **A controller that gets no result should go to its own safe state.** It's always safe to send the same SUBMIT again.

| Word | Meaning |
|-|-|
| `syntax`, `points` | An argument is malformed, or the values don't name each point exactly once |
| `early` | The cycle before this one has no result yet |
| `conflict` | The channel has already submitted other values for this open cycle. The first ones stand |
| `pending` | There's no result yet. A SUBMIT gives up 5 s after the timeout, but isn't withdrawn |
| `stale`, `mismatch`, `healthy` | ADOPT isn't for the latest cycle, has other values, or isn't needed |
| `out` | The channel is out of service, so it can't adopt |
| `stale`, `unsafe` | RESET doesn't name the trip in force, or the latest result isn't `held` |
| `observer` | An observer sent SUBMIT or ADOPT |
| `forbidden` | The operator sent SUBMIT or ADOPT, or another token sent an operator's command |
| `down` | The disk failed, so the request may or may not have taken effect. Send a SUBMIT again within a timeout (see Disk faults) |
| `denied`, `unknown`, `long`, `full` | A bad sign-in, no such command, too long a line or too many connections (a channel or the operator may have 32). The connection is closed |

### Crowds
A client that has been refused can't keep a channel or the operator out, whatever it goes on sending. It gets its error line even if it has sent more requests behind the refused one, but it may lose that line in a crowd of more than 32.

**The limit is on new connections,** since a controller's can't be told from the rest until its HELLO is read. A controller may get `ERR full`, or have to wait, in either of these cases. It should try again, and is best kept connected.
- More are waiting to be heard at once than the voter has room for. With a limit of 1,024 open files it has room for 448, of which at least 256 are for them. A higher limit (`ulimit -Hn`) gives more.
- They come faster than it can refuse them. On a four-core test machine, it kept up with 15,000 a second, or about 3,000 if each began with too long a line. Beyond that, signing in took up to a second, and now and then failed.

Wrong tokens from a public address also hold up any token of under 16 bytes from that address, so use tokens as long as those above.

## The rules
Two channels *agree* if all of their valves match and all of their pressures are within tolerance. Cycles count up from 1, and never skip. Each is published as soon as every healthy channel has submitted, or else at the timeout.

| Healthy submissions | They need | The result |
|-|-|-|
| Three | Some two to agree within `tolerance` | Each pressure's middle value, and each valve's majority |
| Two | To agree within the stricter `pair_tolerance` | Halfway between them, rounded down |
| Fewer, or no agreement | | The safe state, for every point |

**Exclusion.** A healthy channel gets a strike when it doesn't agree with a voted result, or when it's the only one missing. A cycle in which it agrees takes one off. At `strikes_to_exclude`, it's excluded.

**Probation.** An excluded controller takes on the values in STATE, and sends them back with ADOPT before the next result. After `ERR stale`, it asks for STATUS and tries again. For each of the next `probation_cycles` cycles, it has to agree within `pair_tolerance` with every healthy channel that submitted. It's then healthy again. One bad or missed cycle excludes it, and it has to adopt again.

**Trips.** With `latch`, any `safe` result after cycle 0 trips the voter. Every result, and STATE, then has the safe values, and a cycle that would have been `triple` or `pair` is `held`. The channels' words, strikes and probations go on as usual. While the latest result is `held`, RESET clears the trip for later results.

**Out of service.** REMOVE works on any channel, even the last healthy one. It's then treated as excluded, but can't adopt until it's restored. Its values for the open cycle are withdrawn. The cycle is published at once if it then has all the submissions that it needs, and its timeout stops if none that would start it is left. Removing an out channel, or restoring one that isn't out, changes nothing.

**Disk faults.** When a SUBMIT that would have counted gets `ERR down`, and its cycle's timeout is running, the channel has a whole timeout from that reply to send it again. No other `ERR down` gives any extra time.
- For a healthy channel, or one on probation while none is healthy, the cycle's timeout starts afresh. A channel that doesn't send again by then is missing, which costs a strike or a probation.
- While any channel is healthy, one on probation gets that time for itself alone, and the result doesn't wait. It stays on probation meanwhile, and is excluded if it doesn't send again in time. Once the next cycle has begun, it has until that one's result instead.

Any failed write, even a probation's, can hold up the next one by 0.1 s.

**With no healthy channel,** those on probation vouch for each other. Removing the last healthy one ends every probation, so they have to adopt afresh. A cycle is published once all on probation have submitted, if they're at least two, or else at the timeout, and is always `safe`. It's clean for a channel that submitted and agrees within `pair_tolerance` with every other that did, if there was one. Any other on probation is excluded.

[NOTES.md](NOTES.md) has the rules that must always hold, and the finer points.

## What's proved
**The voter's decisions,** for any plant and any order of requests, timeouts and changes of config, until the cycle numbers run out (see below).
- A result is the vote on that cycle's values from the channels that were healthy, and no others, unless it's held.
- A cycle is published exactly when a SUBMIT or a REMOVE leaves no healthy channel to wait for, or at its timeout if one has submitted. With none healthy, it waits for those on probation instead, needs two of them to end before the timeout, and is always `safe`.
- The vote follows the table above, by the tolerances that the voter has when it publishes the cycle. It's the safe state whenever no two healthy channels agree.
- A voted pressure lies between those of any two channels that were counted, and a voted valve is never against two of them.
- The word that a result gives each channel is true of what it did in that cycle. A voted result has at least two that `agreed`, and a safe one has none that `agreed` or was `outvoted`. Words and strikes go by the vote, even if it's held.
- A channel gets a strike exactly when it's outvoted or is the only one missing. It loses just one when it agrees with a voted result, keeps them all otherwise, and is excluded exactly when they reach the limit. So it can't stay healthy once it has been outvoted `strikes_to_exclude` times more than it has agreed.
- Two healthy channels that agree with each other by the cycle's rules are never outvoted, and only REMOVE can leave no channel healthy.
- A submission from a channel that's excluded or out changes nothing. While any channel is healthy, one on probation can change only its own standing and its own waiting values.
- A probation starts only by adopting exactly the latest result. Each clean cycle advances it by one, and the channel is back, with no strikes, after exactly `probation_cycles` of them. Values that are judged clean are within `pair_tolerance` of the result, if that's `triple` or `pair`.
- A probation fails exactly when the channel disagrees with a healthy one, isn't vouched for while none is healthy, skips a cycle or is too late, or when the last healthy channel is removed. Too late means after the cycle's timeout or, if the next cycle has begun by then, after that one's result. With none healthy, it means after the cycle's own result. Otherwise a timeout spares just the probations that it's told have extra time, and its result is the same whoever they are.
- The voter trips exactly when a safe result after cycle 0 is published with the latch on. Every result then has the safe values, and the trip keeps its number, even with the latch off, until a RESET names it while the latest result is held. No result is held without a trip.
- REMOVE withdraws the channel's values, and it stays out until RESTORE, which only makes it excluded. So it's counted again only after a whole probation.
- RESET and RESTORE publish nothing. A result that REMOVE publishes is the safe state unless the other two channels are healthy and agree.
- The voter refuses a SUBMIT, an ADOPT or a RESET only for the reasons above, and then changes nothing.
- It accepts a valid config exactly when nothing but tolerances or `latch` has changed. Accepting one changes no standing, submission, result or trip, and refusing one changes nothing. No request or timeout gives it a new config.

**What's saved,** for every change to the store. These are also checked on every write.
- Each cycle's result is saved under its own number, as the voter published it, in the change that publishes it. No other result is saved, and none is edited or removed.
- The saved voter is never removed, and never goes back a cycle or passes over one.
- Its config changes only in tolerances and `latch`, and never in a change that publishes a result or alters a standing, a submission or a trip.

**Requests and replies.**
- A request that's accepted is read as it was written: its command, its cycle or channel, and for each point the value after that point's name.
- In a reply, each channel's letter is followed by its own word and its own standing, and each point's name by its own value.
- No request is altered on its way to the voter. A SUBMIT or an ADOPT can act only for the channel that the client's token names, and only the operator can RESET, REMOVE or RESTORE. An observer changes nothing, and no request can force a timeout.
- No request but a channel's SUBMIT can get extra time, and only after a check that the timeout is waiting for it. That check passes exactly for a first submission that would be counted or judged in that cycle, and so never for a channel that's excluded or out. It passes for any channel that the timeout would call missing.
- A SUBMIT starts the cycle's own timeout afresh only after a second check, which passes exactly when its channel is healthy, or is on probation while none is. Any other extra time is noted for the sender alone.
- Until a client has signed in, its request gets no reply but `ERR denied` or `ERR long`. The proof leaves out the `ERR full` that's sent when the voter has no room at all.

### Where the proofs stop
- **At the last cycle number, 2^63-1.** A step that would have to count past it panics. That's proved to be the only way that the voter's decisions can panic. The code around them isn't proved not to.
- **At the libraries.** The proofs assume that the store keeps what it's given, and that the check of a token names its true owner. They use the library's reading and writing of a decimal, and don't prove it.
- **At damage to the data folder.** If the voter was killed and its log is then cut short, as by an unfinished copy, it can start at an earlier cycle without warning, and vote the lost ones again. After a clean shutdown, it refuses a log that has lost results.
- **At time.** They say which cycle's clock is running, what stops it, and what its timeout does, but not when that comes.

## What's only tested
Random runs compare the voter with a plain model, on plants with different points, tolerances and limits, with and without a latch, an operator and changes of config, from the text of the config and the requests to the text of the replies. Shorter ones do so with the whole server, through timeouts and power failures. Those runs, and tests of single cases, are all that cover these:
- Reading the config and the token in HELLO, that a well-formed request is accepted, which word an error has, and how a standing (with its numbers), a trip or the kind of vote is written.
- That each start gives the saved voter the config in the file before it serves anyone, and that an invalid config exits with 2 and leaves the run alone.
- That the server applies each request to the saved voter, and replies with the result that was asked for.
- That no token is sent, logged or saved, and that no reply depends on another client's token.
- That other clients, signed in or refused, can't use up a channel's or the operator's connections, and that a refused one gets its error line. Scripts test that on real sockets.
- That `ERR down` does give extra time when it should, so that a channel which keeps sending isn't missing or late, and which probations a timeout is told to spare. Random faults, and random requests during them, test that on a simulated disk.
- That a probation's `ERR down`, or its SUBMIT that's slow to save, doesn't put off a timeout while any channel is healthy. Random faults are played with that channel silent and with it sending, and have to end the same for the others, apart from the 0.1 s that a failed write can cost. They leave out a SUBMIT from the others within 0.2 s of the disk's return.
- When the timeout fires, that a late SUBMIT can't overtake it as it's saved, that one which has stopped starts afresh, and what happens when clients race with it or with each other.
- That results, standings and trips survive crashes, power failures and a bad disk. That's simulated, apart from real kills with plants of 1,000 points.
- That data from before there was an operator, or before the config could change, still opens.
