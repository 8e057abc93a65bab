# Reviews

## 2027-01-07, at 76f6b8b (second review)
**One bug found.** The cases use plant.json and a timeout of 1 s, unless they say otherwise.

### Bug: clients that were refused, but keep sending, lock out a channel and the operator
**Input.** Start the voter with `ulimit -n 1024` (soft and hard), which gives it room for 448 connections. A, B and C vote cycle 1, and A disconnects. Another client opens 500 connections, and sends `HELLO` with an observer's token on each. It then sends `STATUS` on each every 50 ms, ignores the replies, and opens a connection again when a send fails. B and C go on submitting 50. A tries to sign in every 0.1 s, so as to submit 50 too.

**The right answer.** A signs in, and cycles 2 to 4 are `triple`. The operator can sign in as well. NOTES.md's rule 7 says that no other client can use up the connections that a channel or the operator needs, and the observers may have only 32.

**What it did.** A's HELLO got `ERR full` in 47 of 48 tries over 18 s, and the operator's in 32 of 33, though neither held a connection. Cycle 4 was `pair A=missing B=agreed C=agreed`, with `STANDING A=excluded B=healthy C=healthy`.

**How far it goes.**
- It needs no token. A wrong one in HELLO gave the same result, and so did sending every 100 ms.
- A higher file limit only raises the number needed. A was also excluded by 2,100 connections at a limit of 4,096, and by 10,500 at 20,000.
- It takes a hostile or runaway client. At 250 ms between sends, only 3 of A's 70 tries failed. With 400 connections, or with 1,100 that were silent or never finished their HELLO, none did.
- Connections that were already signed in carried on, and A could sign in once the crowd stopped.

The `ERR full` is logged as the listener's own limit. It's counted as a bug, and not just the library's way of holding off callers, because rule 7 promises otherwise and a sound channel is excluded.

### What else was tried, on the built voter
None of it gave a wrong answer.
- 60 random runs of 300 steps against a new model, this time with real timeouts. They had about 570 timeouts, 330 late probations, 520 cycles with no healthy channel, and 360 restarts with changes of config.
- 480,000 cycles with eight kills. A restart took under 0.3 s, memory stayed under 30 MB, and 20,000 results were read back unchanged.
- That run's table files cut, swapped or missing, and its log missing: it refused to start. With one bit of a table flipped it started, gave `ERR down` for the damaged result, and logged that writes would stop. 40 copies of a busy voter's folder all opened whole.
- Real disk faults: failed writes, failed syncs, and syncs of up to 7 s. No result that a client had seen changed.
- Floods from an observer and a removed channel, with timeouts down to 50 ms and B submitting near the end of each. No vote was lost.
- A wait of 100 s for a result, extreme timeouts, lines at the 64 KB limit, CRLF, a half-closed connection, odd TOKENS and `--data` paths, SIGINT and SIGHUP.

### For the owner to decide
Each of these was seen, and NOTES.md allows it. They add to the first review's nine.

1. **The timeout keeps running while the voter's disk is down, so sending again may not help.** A submits, every write fails for 0.3 to 4 s, and B and C send again 0.2 s after each `ERR down`. In 12 of 60 runs a channel was still `missing`, which cost a strike or, with the latch on, tripped the voter. With 20 ms between tries it was 2 of 60.
2. **One missed cycle can trip a plant whose channels all agree.** With the latch on, 50, 50.4 and 50.2 are `triple`, and all `agreed`. If C misses the next cycle, the same 50 and 50.4 are `safe` with `tripped=2`, since two are held to `pair_tolerance`.
3. **A controller that takes longer than a cycle to load the state can never rejoin.** With A and B cycling about every 10 ms, and 15 ms between C's STATUS and its ADOPT, all 200 tries were refused.
4. **An impatient controller can lock itself out.** With `--timeout 10s`, A gives up on its SUBMIT after 0.1 s, closes, and tries on a new connection. The 33rd gets `ERR full`, though it has none open. Its first SUBMIT still counts.
5. **A channel that has just been removed can still fail another's probation.** A sends 50 and B sends 90, and the operator removes B. C, on probation, then sends 50 for that cycle, in time, and is excluded.

## 2027-01-07, at 10a3da3
**No bug found.**

### What was tried, on the built voter
- The ticket's seven cases, and switching the latch off during a trip. Configs that are misspelled, cut short, doubled, too precise or out of range. After each refusal, STATUS was as before.
- 30 random runs of 400 steps against a model written for this review, with operator's commands, kills and changes of config, but no timeouts. Each began on the build from before the ticket.
- 30,000 cycles of 1,000 points, over four starts with different tolerances. The slowest cycle took 75 ms, memory stayed near 50 MB, and every third result was read back unchanged.
- 40 kills and shutdowns while six connections raced, over 60,000 cycles. No result that a client had seen changed.
- Odd numbers, half a line, a repeated token, 1,200 strangers, and floods from an observer and a removed channel. A flood made a cycle take up to 0.4 s, but cost no vote.
- A second voter, a port in use, a pause past the timeout, and a data folder that was linked, moved, deleted or damaged. All were safe, apart from the first case below.

### For the owner to decide
Each of these was seen. The first needs damage from outside, and NOTES.md already allows the rest. They use plant.json.

1. **A killed voter's log that's later cut short opens as a shorter run.** Publish 40 cycles, kill the voter, and cut `state.1` in half, as an unfinished copy might. It starts at cycle 18, and will publish another result for 19. It logs only that a few bytes were torn, or nothing if the cut is at the end of a line. After a clean shutdown, such a cut exits with 4, so stop the voter cleanly before you copy its folder.
2. **A restart with a half-filled cycle can trip the voter or exclude a channel.** The timeout runs from the start, whether or not any controller has reconnected. A submits, the voter is restarted with the latch on, and a second later the cycle is `safe` with `tripped=1`. With A and B in, and `strikes_to_exclude` 1, C is excluded. That matters more now that a restart is how you tune. A longer `--timeout` allows for it.
3. **A tightening can fail a late probation whatever it sends.** A and B publish 50 and 50.25, and the voter restarts with `pair_tolerance` 0.1. C, on probation, sends the voted 50.125 and is excluded.
4. **A trip outlasts the latch.** With the latch switched off and no operator's token, every vote stays `held`.
5. **A controller that only echoes each STATE passes its probation,** and is healthy after five cycles.
6. **A channel that's far off every other cycle is never excluded.** C sent 90 against 50 in 10 of 20 cycles, and was only `suspect:1/3`.
7. **Two dead controllers are called `healthy`.** They still were after ten cycles in which only A submitted, and every result was `safe`.
8. **If the last healthy channel dies, the other two can't come back** without the operator. They adopt and agree, and get `ERR pending`.
9. **A fault in the voter's own disk can exclude a sound channel.** With `strikes_to_exclude` 1, C got `ERR down`, didn't send again, and was excluded as `missing`.
