// The store may take two overlapping changes in either order, which no test of the whole server can
// arrange. So this one holds a SUBMIT back itself.
import system { FakeDisk }
import server/rules
import server/saved_state
import server/saved_state_disk
import ./attempts { Ledger }
import ./channel { Ballot }
import ./samples { reading, small_plant }
import ./state { database }

with Attempts = Ledger(), Fs, Disk, FileInfo, FileControl = FakeDisk.new()

fn save(from: Channel) {
  state.change_voter(voter => voter.submit(from, Ballot { cycle: 1, values: reading(50) }))
}

test "a timeout waits for a SUBMIT that came in time and would count, and for no other" {
  (sender, is_lost) =
    each((Channel.c, false), (Channel.c, true), (Channel.a, false), (Channel.a, true))
  with saved_state.Store = saved_state_disk.open_in(database, "data") {
    expect database.change(rules.no_caller(), (saved, _) => saved.set_up(small_plant()))
    for from in [Channel.a, :b] { save(from) }

    tasks.cancel_when(
      () => {
        _ = tasks.sleep(900ms)
        allow_for(sender, 1, () => {
          _ = tasks.sleep(5s)
          if is_lost { fail error.new(503, "the disk failed") }
          save(sender)
        }) catch _ {
          _ = tasks.sleep(900ms)
        }

        save(:c)
      },
      () => run(1s),
    )

    expect database.state().current().latest.verdicts[2]
      == if sender is :c { :agreed } else { :missing }
  }
}
