// Old programs are restarted in gaps, one at a time.
import io
import server/scenarios { wait, write_file }
import ../config { Config, Timing }
import ../rig/cast { Actors, Cast, cue }
import ../rig/fake_panel { Panel }
import ../rig/machine { on_machine, post_board, start_host, with_cast }
import ../rig/samples { ba, lh, sample_config }
import ../rig/simple_programs { scan_driven_program }

with Cast = Actors {}

test "a routine restart replaces each process, and waits for the passenger" with scenarios {
  with_cast(host => {
    host.type_text("choose BA\n")
    for _ in 0..10 {
      wait(5s)
      host.type_text("touch\n")
    }

    cue(ba, "done 1")
    wait(5.9s)
    expect Cast.everyone().map(actor => actor.is_alive()) == [true, true]
    wait(1s)
    expect Cast.everyone().map(actor => (actor.slot, actor.is_alive()))
      == [(ba, false), (lh, false), (ba, true), (lh, true)]
  })
}

fn Panel.routine_restarts(self) -> Int { @host.stderr().count("due for a routine restart") }

fn updated_program() -> u8 {
  if (io.read_text("update") catch _ { return 2 }) == "bad" { 1 } else { scan_driven_program() }
}

test "after a bad update, routine restarts take down one airline at a time" with scenarios {
  is_mended = each(false, true)
  seconds = Timing { routine_restart: 60s, gap: 1s }
  on_machine(Config { ..sample_config(), memory_mb: 900, seconds }, updated_program, () => {
    post_board([("BA", 1h), ("LH", 1h), ("QF", 1h)])
    write_file("update", "good")
    panel = Panel { host: start_host() }
    wait(29s)
    write_file("update", "bad")
    wait(33s)
    expect panel.ready_airlines() == "LH QF" and panel.routine_restarts() == 1

    if is_mended {
      write_file("update", "good")
      wait(2.5s)
      expect panel.ready_airlines() == "LH QF" and panel.routine_restarts() == 1
      wait(1.5s)
      expect panel.ready_airlines() == "BA LH QF" and panel.routine_restarts() == 3
    } else {
      wait(56.5s)
      expect panel.ready_airlines() == "LH QF" and panel.routine_restarts() == 1
      wait(1.5s)
      expect panel.ready_airlines() == "QF" and panel.routine_restarts() == 2
    }
  })
}
