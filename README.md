# Redundant channel voter
A TCP server for bench-testing three redundant controllers, on channels A, B and C. Each submits its pressures and valve decisions for a numbered cycle. The voter answers with the middle value or the majority, excludes a channel that drifts, and lets it back only after a clean probation. Without two healthy channels in agreement, the answer is the configured safe state.

## Running it
    stet build
    export TOKENS=A:$(openssl rand -hex 16),B:$(openssl rand -hex 16),C:$(openssl rand -hex 16)
    tmp/main --listen 127.0.0.1:7400 --config plant.json --data data --timeout 1s

- **TOKENS** has each channel's secret. A token with any other name may only read. Nothing is encrypted, so keep the voter on the bench's own network.
- **--config** describes the plant, as [plant.json](plant.json) does: up to 1,000 pressures and valves, each with its safe value, and how long exclusion and probation take.
- **--data** is a folder that keeps every result and the channels' standings across restarts. It belongs to one config. For a fresh run, use a new folder.
- **--timeout** is how long a cycle waits after its first healthy submission. Make it longer than the controllers' period, so that one which runs early can't make the others late.

## The protocol
A request is one line, of up to 64 KB. The first has to be HELLO.

| Request | What it does |
|-|-|
| `HELLO token` | Signs in, and replies as STATUS does |
| `SUBMIT cycle values` | Submits for the cycle after the latest, and replies once that has a result. For a past cycle, it just gets that cycle's result |
| `ADOPT cycle values` | Starts an excluded channel's probation, if it repeats the latest STATE |
| `RESULT cycle` | Gets a published result |
| `STATUS` | Gets the latest result. Before cycle 1, that's cycle 0, the safe state |

The values are one `name=value` for each point, in any order. A valve is `open` or `closed`. A pressure is a decimal of up to three places, within ±10^12. Here A submits 50, B submits 50.2, and C says:

    SUBMIT 1 separator=58 inlet=closed blowdown=closed

Every reply but an error has these three lines:

    RESULT 1 triple A=agreed B=agreed C=outvoted separator=50.2 inlet=open blowdown=closed
    STANDING A=healthy B=healthy C=suspect:1/3
    STATE 1 separator=50.2 inlet=open blowdown=closed

- **RESULT** never changes. It says whether the cycle was voted as a `triple` or a `pair`, or is `safe`, and whether each channel `agreed`, was `outvoted`, was `unconfirmed` (no two agreed), was `missing`, or was `ignored` (it wasn't healthy).
- **STANDING** is how each channel stands now: `healthy`, `suspect:STRIKES/LIMIT` (which still counts as healthy), `excluded` or `probation:CLEAN/NEEDED`.
- **STATE** is the latest result, which a returning controller has to adopt.

An error is one line, `ERR word`. **A controller that gets no result should go to its own safe state.** It's always safe to send the same SUBMIT again.

| Word | Meaning |
|-|-|
| `syntax`, `points` | An argument is malformed, or the values don't name each point exactly once |
| `early` | The cycle before this one has no result yet |
| `conflict` | The channel has already submitted other values for this open cycle. The first ones stand |
| `pending` | There's no result yet. A SUBMIT gives up 5 s after the timeout, but isn't withdrawn |
| `stale`, `mismatch`, `healthy` | ADOPT isn't for the latest cycle, has other values, or isn't needed |
| `observer` | This token may only read |
| `down` | The disk failed, so the request may or may not have taken effect |
| `denied`, `unknown`, `long`, `full` | A bad sign-in, no such command, too long a line or too many clients. The connection is closed |

## The rules
Two channels *agree* if all of their valves match and all of their pressures are within tolerance. A cycle is published as soon as every healthy channel has submitted, or else at the timeout.

| Healthy submissions | They need | The result |
|-|-|-|
| Three | Some two to agree within `tolerance` | Each pressure's middle value, and each valve's majority |
| Two | To agree within the stricter `pair_tolerance` | Halfway between them, rounded down |
| Fewer, or no agreement | | The safe state |

**Exclusion.** A healthy channel gets a strike when it doesn't agree with a voted result, or when it's the only one missing. A cycle in which it agrees takes one off. At `strikes_to_exclude`, it's excluded.

**Probation.** An excluded controller takes on the values in STATE, and sends them back with ADOPT. For each of the next `probation_cycles` cycles, it has to agree within `pair_tolerance` with every healthy channel that submitted. It's then healthy again. One bad or missed cycle excludes it, and it has to adopt again.

[NOTES.md](NOTES.md) has the finer points, and the questions that the spec left open.

## What's proved
These are about the voter's decisions, for any plant and any order of requests and timeouts.
- A result is the vote on that cycle's values from the channels that were healthy, and no others. It's published exactly when the last of them submits, or at a timeout once one of them has.
- The vote follows the table above. It's the safe state whenever no two healthy channels agree.
- A voted pressure lies between those of any two channels that were counted, and a voted valve is never against two of them.
- An excluded channel's submission changes nothing. One on probation can change only its own standing and its own waiting values.
- A channel returns only by adopting exactly the latest result, and then agreeing in each cycle of its probation.
- A channel gets a strike exactly when it's outvoted or is the only one missing, and is excluded exactly when its strikes reach the limit. Two channels that agree with each other are never outvoted, and one channel is always left healthy.
- No change to the store edits or removes a published result. That assumes that the store library works, and it's also checked on every write.

## What's only tested
- That a clean probation does get a channel back, that a missed cycle ends one, and that a good cycle takes a strike off. So is the word that RESULT gives each channel. Long random runs compare these, and the rest of the rules, with a plain model.
- Reading requests and the config, writing replies, and signing in, which decides whose channel a request is for.
- When the timeout fires, and what happens when clients race.
- That results and standings survive crashes, power failures and a bad disk. That's simulated, apart from one real kill with the largest plant.
