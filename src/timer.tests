// The store may take two overlapping changes in either order, which no test of the whole server can
// arrange. So this one holds a SUBMIT back itself.
import system { FakeDisk }
import server/rules
import server/saved_state
import server/saved_state_disk
import ./channel { Ballot }
import ./extra_time { Grants }
import ./samples { reading, small_plant }
import ./saving { Attempts, TimeoutSlot }
import ./state { database }

with ExtraTime = Grants(), SavingSubmits = Attempts(), SavingTimeout = TimeoutSlot()
with Fs, Disk, FileInfo, FileControl = FakeDisk.new()

fn save(from: Channel) {
  state.change_voter(voter => voter.submit(from, Ballot { cycle: 1, values: reading(50) }))
}

test "a timeout waits for a SUBMIT that came in time and would count, and for no other" {
  (sender, is_lost) =
    each((Channel.c, false), (Channel.c, true), (Channel.a, false), (Channel.a, true))
  with saved_state.Store = saved_state_disk.open_in(database, "data") {
    expect database.change(rules.no_caller(), (saved, _) => saved.set_up(small_plant()))
    for from in [Channel.a, :b] { save(from) }

    tasks.cancel_when(
      () => {
        _ = tasks.sleep(900ms)
        save_submit(sender, 1, () => {
          _ = tasks.sleep(5s)
          if is_lost { fail error.new(503, "the disk failed") }
          save(sender)
        }) catch _ {
          _ = tasks.sleep(900ms)
        }

        save(:c)
      },
      () => run(1s),
    )

    expect database.state().current().latest.verdicts[2]
      == if sender is :c { :agreed } else { :missing }
  }
}

// C is on probation, and its SUBMIT comes at 0.9 s and takes 5 s to be saved or to fail.
test "a probation's SUBMIT that's still being saved holds up no result, and isn't late" {
  (is_lost, has_next_cycle) = (each(false, true), each(false, true))
  with saved_state.Store = saved_state_disk.open_in(database, "data") {
    expect database.change(rules.no_caller(), (saved, _) => saved.set_up(small_plant()))
    state.change_voter(voter => {
      voter.remove(:c)
      voter.restore(:c)
      voter.adopt(:c, 0, voter.latest.outcome.values)
    })

    save(:a)
    _ = tasks.cancel_when(
      () => tasks.all(
        () => {
          _ = tasks.sleep(900ms)
          save_submit(:c, 1, () => {
            _ = tasks.sleep(5s)
            if is_lost { fail error.new(503, "the disk failed") }
            save(:c)
          }) catch _ {
            _ = tasks.sleep(990ms)
            save(:c)
          }
        },
        () => {
          expect_result_after_a_second(1)
          if has_next_cycle {
            _ = tasks.sleep(30ms)
            state.change_voter(voter => voter.submit(:a, Ballot { cycle: 2, values: reading(50) }))
            expect_result_after_a_second(2)
          }
        },
      ),
      () => run(1s),
    )

    expect database.state().current().seat(:c).standing
      == if has_next_cycle { :excluded } else { :probation(1, 2) }
  }
}

fn expect_result_after_a_second(cycle: Cycle) {
  since = Clock.monotonic()
  expect state.wait_until(forever, voter => voter.latest.cycle == cycle)
  expect 1s <= Clock.monotonic() - since < 1010ms
}
