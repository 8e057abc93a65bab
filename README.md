# Redundant channel voter
This is a TCP server for bench-testing three redundant controllers, on channels A, B and C. Each submits its pressures and valve decisions for a numbered cycle. The voter answers with the middle value or the majority, excludes a channel that drifts, and lets it back only after a clean probation. Without two healthy channels in agreement, the answer is the configured safe state. An operator can take a channel out of service, and can have the safe state latch until it's reset.

## A first run
Run these commands in one bash shell, from this folder. First build the voter, make a secret token for each channel, and start it on the example plant, which has one pressure and two valves. The long timeout leaves you time to type.

```bash
stet build
A=$(openssl rand -hex 16) B=$(openssl rand -hex 16) C=$(openssl rand -hex 16)
TOKENS=A:$A,B:$B,C:$C tmp/main --listen 127.0.0.1:7400 --config plant.json --data data --timeout 1m &
sleep 1
```

Then open a connection for each channel, and sign in. Each gets the latest result, which is cycle 0's safe state.

```bash
exec 3<>/dev/tcp/127.0.0.1/7400 4<>/dev/tcp/127.0.0.1/7400 5<>/dev/tcp/127.0.0.1/7400
echo "HELLO $A" >&3; echo "HELLO $B" >&4; echo "HELLO $C" >&5
head -n 3 <&3; head -n 3 <&4; head -n 3 <&5
```

Now have all three submit for cycle 1, with C far from the other two.

```bash
echo "SUBMIT 1 separator=50 inlet=open blowdown=closed" >&3
echo "SUBMIT 1 separator=50.2 inlet=open blowdown=closed" >&4
echo "SUBMIT 1 separator=58 inlet=closed blowdown=closed" >&5
head -n 3 <&3; head -n 3 <&4; head -n 3 <&5
```

They all get this reply. It has the middle pressure and each valve's majority, and C has the first of the three strikes that would exclude it.

```text
RESULT 1 triple A=agreed B=agreed C=outvoted separator=50.2 inlet=open blowdown=closed
STANDING A=healthy B=healthy C=suspect:1/3
STATE 1 separator=50.2 inlet=open blowdown=closed
```

Finally, stop the voter. The result stays in the folder `data`, so the next start goes on with cycle 2.

```bash
kill $!
```

## Settings
- **--listen** is the address that the controllers connect to.
- **TOKENS** has each channel's secret, and may have one named `operator`. A token with any other name may only read. Nothing is encrypted, so keep the voter on the bench's own network.
- **--config** describes the plant, as [plant.json](plant.json) does: up to 1,000 pressures and valves, each with its safe value, and how long exclusion and probation take. It may also say `"latch": true` (see Trips).
- **--data** is a folder that keeps every result, the channels' standings and any trip across restarts. It belongs to one plant, whose tolerances and `latch` may change (see Changing the config). For a fresh run, use a new folder.
- **--timeout** is how long a cycle waits after its first healthy submission or, with no healthy channel, its first on probation. The default is 1 s. Make it longer than the controllers' period, so that one which runs early can't make the others late.

## The protocol
A request is one line, of up to 64 KB. The first has to be HELLO.

| Request | What it does |
|-|-|
| `HELLO token` | Signs in, and replies as STATUS does |
| `SUBMIT cycle values` | Submits for the cycle after the latest, and replies once that has a result. For a past cycle, it just gets that cycle's result |
| `ADOPT cycle values` | Starts an excluded channel's probation, if it repeats the latest STATE |
| `RESULT cycle` | Gets a published result |
| `STATUS` | Gets the latest result. Before cycle 1, that's cycle 0, the safe state |
| `RESET cycle` | Clears the trip that this cycle caused |
| `REMOVE channel` | Takes A, B or C out of service |
| `RESTORE channel` | Makes an out channel `excluded`, so that it can adopt |

The last three are only for the operator, and reply as STATUS does once they're saved.

The values are one `name=value` for each point, in any order. A valve is `open` or `closed`. A pressure is a decimal of up to three places, within ±10^12.

Every reply but an error has three lines, as in the first run above.
- **RESULT** never changes. It says whether the cycle was voted as a `triple` or a `pair`, is `safe`, or was voted but `held` by a trip, and whether each channel `agreed`, was `outvoted`, was `unconfirmed` (no two agreed), was `missing`, or was `ignored` (it wasn't healthy).
- **STANDING** is how each channel stands now: `healthy`, `suspect:STRIKES/LIMIT` (which still counts as healthy), `excluded`, `probation:CLEAN/NEEDED` or `out`. During a trip, it ends with `tripped=CYCLE`.
- **STATE** is the latest result, which a returning controller has to adopt.

An error is one line, `ERR word`. **A controller that gets no result should go to its own safe state.** It's always safe to send the same SUBMIT again.

| Word | Meaning |
|-|-|
| `syntax`, `points` | An argument is malformed, or the values don't name each point exactly once |
| `early` | The cycle before this one has no result yet |
| `conflict` | The channel has already submitted other values for this open cycle. The first ones stand |
| `pending` | There's no result yet. A SUBMIT gives up 5 s after the timeout, but isn't withdrawn |
| `stale`, `mismatch`, `healthy` | ADOPT isn't for the latest cycle, has other values, or isn't needed |
| `out` | The channel is out of service, so it can't adopt |
| `stale`, `unsafe` | RESET doesn't name the trip in force, or the latest result isn't `held` |
| `observer` | An observer sent SUBMIT or ADOPT |
| `forbidden` | The operator sent SUBMIT or ADOPT, or another token sent an operator's command |
| `down` | The disk failed, so the request may or may not have taken effect. Send a SUBMIT again within a timeout (see Disk faults) |
| `denied`, `unknown`, `long`, `full` | A bad sign-in, no such command, too long a line or too many connections (a channel or the operator may have 32). The connection is closed |

## The rules
Two channels *agree* if all of their valves match and all of their pressures are within tolerance. Cycles count up from 1, and never skip. Each is published as soon as every healthy channel has submitted, or else at the timeout.

| Healthy submissions | They need | The result |
|-|-|-|
| Three | Some two to agree within `tolerance` | Each pressure's middle value, and each valve's majority |
| Two | To agree within the stricter `pair_tolerance` | Halfway between them, rounded down |
| Fewer, or no agreement | | The safe state, for every point |

**Exclusion.** A healthy channel gets a strike when it doesn't agree with a voted result, or when it's the only one missing. A cycle in which it agrees takes one off. At `strikes_to_exclude`, it's excluded.

**Probation.** An excluded controller takes on the values in STATE, and sends them back with ADOPT before the next result. After `ERR stale`, it asks for STATUS and tries again. For each of the next `probation_cycles` cycles, it has to agree within `pair_tolerance` with every healthy channel that submitted. It's then healthy again. One bad or missed cycle excludes it, and it has to adopt again.

**Trips.** With `latch`, any `safe` result after cycle 0 trips the voter. Every result, and STATE, then has the safe values, and a cycle that would have been `triple` or `pair` is `held`. The channels' words, strikes and probations go on as usual. While the latest result is `held`, RESET clears the trip for later results.

**Out of service.** REMOVE works on any channel, even the last healthy one. It's then treated as excluded, but can't adopt until it's restored. Its values for the open cycle are withdrawn. The cycle is published at once if it then has all the submissions that it needs, and its timeout stops if none that would start it is left. Removing an out channel, or restoring one that isn't out, changes nothing.

**With no healthy channel,** those on probation vouch for each other. Removing the last healthy one ends every probation, so they have to adopt afresh. A cycle is published once all on probation have submitted, if they're at least two, or else at the timeout, and is always `safe`. It's clean for a channel that submitted and agrees within `pair_tolerance` with every other that did, if there was one. Any other on probation is excluded.

[NOTES.md](NOTES.md) has the rules that must always hold, and the finer points.

## Changing the config
At any start, you may switch `latch` on or off, and raise or lower any pressure's `tolerance` and `pair_tolerance`. The run goes on from the same cycle, with its standings and the open cycle's submissions. Whatever is voted or judged from then on goes by the new settings, including the open cycle and a late submission on probation. Switching the latch on trips nothing by itself, and **switching it off doesn't end a trip,** which still takes a RESET, and so an operator's token.

With any other difference, the voter exits with 2 and leaves the run as it was. That means a point that's added, dropped, renamed or moved, a safe value, `strikes_to_exclude` or `probation_cycles`.

A build from before this was allowed may refuse a folder whose config has changed, so copy the folder first if you may go back to one.

## Crowds
A client that has been refused can't keep a channel or the operator out, whatever it goes on sending. It gets its error line even if it has sent more requests behind the refused one, but it may lose that line in a crowd of more than 32.

**The limit is on new connections,** since a controller's can't be told from the rest until its HELLO is read. A controller may get `ERR full`, or have to wait, in either of these cases. It should try again, and is best kept connected.
- More are waiting to be heard at once than the voter has room for. With a limit of 1,024 open files it has room for 448, of which at least 256 are for them. A higher limit (`ulimit -Hn`) gives more.
- They come faster than it can refuse them. On a four-core test machine, it kept up with 15,000 a second, or about 3,000 if each began with too long a line. Beyond that, signing in took up to a second, and now and then failed.

Wrong tokens from a public address also hold up any token of under 16 bytes from that address, so use tokens as long as those above.

## Disk faults
When a SUBMIT that would have counted gets `ERR down`, and its cycle's timeout is running, the channel has a whole timeout from that reply to send it again. No other `ERR down` gives any extra time.
- For a healthy channel, or one on probation while none is healthy, the cycle's timeout starts afresh. A channel that doesn't send again by then is missing, which costs a strike or a probation.
- While any channel is healthy, one on probation gets that time for itself alone, and the result doesn't wait. It stays on probation meanwhile, and is excluded if it doesn't send again in time. Once the next cycle has begun, it has until that one's result instead.

Any failed write, even a probation's, can hold up the next one by 0.1 s.

## What's proved, and what's only tested
`stet prove` checks the proofs, which hold for any plant and any order of requests, timeouts and changes of config, within the limits at the end of this page. `stet test --scripts` runs the tests. Besides single cases, those compare the voter with a plain model on random plants and requests, and compare the whole server with it through timeouts and power failures.

### The vote
These are proved:
- A result is the vote on that cycle's values from the channels that were healthy, and no others, unless a trip holds it.
- The vote follows the table above, by the tolerances that the voter has when it publishes the cycle. It's the safe state whenever no two healthy channels agree.
- A voted pressure lies between those of any two channels that were counted, and a voted valve is never against two of them.
- The word that a result gives each channel is true of what it did in that cycle. A voted result has at least two that `agreed`, and a safe one has none that `agreed` or was `outvoted`. Words and strikes go by the vote, even if it's held.

### A result never changes
These are proved of every change to the saved data, and are also checked on every write:
- Each cycle's result is saved under its own number, as the voter published it, in the change that publishes it. No other result is saved, and none is edited or removed.
- The saved run is never removed, and never goes back a cycle or passes over one.

It's only tested that results, standings and trips survive crashes, power failures and a bad disk, and that data from earlier builds still opens. The faults are simulated, apart from real kills with plants of 1,000 points.

### Exclusion and probation
These are proved:
- A channel gets a strike exactly when it's outvoted or is the only one missing. It loses just one when it agrees with a voted result, keeps them all otherwise, and is excluded exactly when they reach the limit. So it can't stay healthy once it has been outvoted `strikes_to_exclude` times more than it has agreed.
- Two healthy channels that agree with each other by the cycle's rules are never outvoted, and only REMOVE can leave no channel healthy.
- A submission from a channel that's excluded or out changes nothing. While any channel is healthy, one on probation can change only its own standing and its own waiting values.
- A probation starts only by adopting exactly the latest result. Each clean cycle advances it by one, and the channel is back, with no strikes, after exactly `probation_cycles` of them. Values that are judged clean are within `pair_tolerance` of the result, if that's `triple` or `pair`.
- A probation fails exactly when the channel disagrees with a healthy one, isn't vouched for while none is healthy, skips a cycle or is too late, or when the last healthy channel is removed.
- Too late means after the cycle's timeout, unless that spares the channel for its extra time. If the next cycle has begun by then, it means after that one's result. With no healthy channel, it means after the cycle's own result.

It's only tested that a timeout spares the right probations, and for the right length of time.

### Timeouts and disk faults
These are proved:
- A cycle is published exactly when a SUBMIT or a REMOVE leaves no healthy channel to wait for, or at its timeout if one has submitted. With none healthy, it waits for those on probation instead, needs two of them to end before the timeout, and is always `safe`.
- No request can force a timeout, and sparing a probation doesn't change a timeout's result.
- Only a channel's first SUBMIT that would count, or be judged, in the cycle being timed can get extra time. That rules out a channel that's excluded or out, and never rules out one that the timeout would call missing.
- Extra time starts the cycle's timeout afresh only if the sender is healthy, or is on probation while none is. Otherwise it's noted for the sender alone.

Everything about when a timeout comes is only tested, on a simulated clock and disk:
- It comes on time, starts afresh after it has stopped, and can't be overtaken by a late SUBMIT as it's saved. Whatever races with it, everyone is told the same result.
- `ERR down` does give extra time when it should, by how the voter then stands, so a channel that keeps sending isn't missing or late.
- While any channel is healthy, a probation's `ERR down` or slow SUBMIT doesn't put off a result. Random faults have to end the same for the others whether that channel sends or not, apart from the 0.1 s that a failed write can cost. They leave out a SUBMIT from the others within 0.2 s of the disk's return.

### Trips and the operator
These are proved:
- The voter trips exactly when a safe result after cycle 0 is published with the latch on. Every result then has the safe values, and the trip keeps its number, even with the latch off, until a RESET names it while the latest result is held. No result is held without a trip.
- REMOVE withdraws the channel's values, and it stays out until RESTORE, which only makes it excluded. So it's counted again only after a whole probation.
- RESET and RESTORE publish nothing. A result that REMOVE publishes is the safe state unless the other two channels are healthy and agree.

### A change of config
It's proved that a run accepts a valid config exactly when nothing but tolerances or `latch` has changed. Accepting one changes no standing, submission, result or trip, which is also checked on every write, and refusing one changes nothing. No request or timeout gives the voter a new config.

It's only tested that the file is read correctly, that each start goes by it before serving anyone, and that an invalid one exits with 2 and leaves the run alone.

### Who may do what
These are proved:
- A SUBMIT or an ADOPT can act only for the channel that the client's token names, and only the operator can RESET, REMOVE or RESTORE. An observer changes nothing.
- Until a client has signed in, its request gets no reply but `ERR denied` or `ERR long`. The proof leaves out the `ERR full` that's sent when the voter has no room at all.

These are only tested:
- The token in HELLO is read correctly. No token is sent, logged or saved, and no reply depends on another client's token.
- Other clients, signed in or refused, can't use up a channel's or the operator's connections, and a refused one gets its error line. Scripts test that on real sockets.

### Requests and replies
These are proved:
- A request that's accepted is read as it was written, with each point's value taken from after its own name, and isn't altered on its way to the voter.
- A well-formed SUBMIT, ADOPT or RESET from the right token is refused by the rules only for the reasons above, and then changes nothing.
- In a reply, each channel's letter is followed by its own word and its own standing, and each point's name by its own value.

It's only tested that a well-formed request is accepted, is applied to the saved run and gets the result that it asked for. So is the word that each error has, and how a standing, a trip or the kind of vote is written.

### Where the proofs stop
- **They stop at the last cycle number, 2^63-1.** A step that would have to count past it panics. That's proved to be the only way that the voter's decisions can panic. The code around them isn't proved not to.
- **They trust the libraries.** They assume that the store keeps what it's given, and that the check of a token names its true owner. They use the library's reading and writing of a decimal, and don't prove it.
- **They don't cover damage to the data folder.** If the voter was killed and its log is then cut short, as by an unfinished copy, it can start at an earlier cycle without warning, and vote the lost ones again. After a clean shutdown, it refuses a log that has lost results, so stop it cleanly before you copy the folder.
- **They don't cover time.** They say which cycle's clock is running, what stops it, and what its timeout does, but not when that comes.
