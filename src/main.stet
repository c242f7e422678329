// kiosk-host --config FILE --board FILE --launcher PROGRAM
//
// Hosts the airlines' check-in programs on a shared kiosk. README.md describes the lines that it
// exchanges with them and with the panel.
import children
import cli
import exec { Exec }
import io
import settings
import sockets
import ./config { Config }
import ./host
import ./kiosk { Kiosk }
import ./logbook { Backlog }
import ./outbox { Outbox }
import ./processes { Processes }

// Keeps the right airlines' check-in programs running on a shared kiosk.
data Options {
  config: cli.File,       // the kiosk's memory and airlines, as JSON
  board: cli.File,        // the departures, as JSON, which is read again as it changes
  launcher: cli.Setting,  // runs the program of the airline whose code it's given
}

Options is cli.Cli {
  config as "--config FILE"
  board as "--board FILE"
  launcher as "--launcher PROGRAM"
}

// The claims in host.stet cover every way to change the Kiosk, reach a program or tell the panel.
claim never uses Kiosk.handle except [host.Host.handle]
claim never uses Kiosk.advance except [host.Host.take_due_steps]
claim never uses host.Host.send_reply except [host.Host.handle]
claim never uses host.Host.take_step except [host.Host.take_due_steps]

claim never uses host.Host.notify except [
  host.Host.take_step,
  host.Host.send_reply,
  host.Host.publish,
]

claim never uses Outbox.add except [host.Host.notify]
claim never uses Outbox.note_written except [outbox.write_waiting]
claim never uses Stdout except [outbox.write_waiting, cli.read, cli.report]
claim never uses Processes.send except [host.Host.take_step, host.Host.send_reply]
claim never uses Processes.start except [host.Host.take_step]
claim never uses Processes.stop except [host.Host.take_step]

// Nor does processes.stet start, stop or write to a program of its own accord.
claim never uses exec.start except [Processes.start]
claim never uses children.Children.send except [Processes.send]
claim never uses children.Children.stop except [Processes.stop, Processes.stop_all]
claim never uses children.Children.stop_all except [Processes.stop_all]
claim never uses children.Children.set_time_limit

// The host runs nothing but the launcher. `Processes.start` claims to run only the one that it was
// given, and these say that it's the operator's, and that there's no other way to run a program.
claim before Processes.new(launcher) {
  any cli.read<Options> returned options { launcher.text() == options.launcher.text() }
}

claim never uses Exec.spawn except [exec.start]
claim never uses Exec.replace

// How long the programs have to die after a signal, before the host ends anyway.
const shutdown_limit = 15s

fn main() -> u8 {
  options = cli.read<Options>("kiosk-host") catch e { return cli.report(e) }
  setup = settings.json_file<Config>(options.config.path()) catch e {
    return io.report(2, "kiosk-host: {e}")
  }

  with Backlog = logbook.new_backlog() {
    (exit_code, received) = logbook.keep_during(() => {
      sockets.until_signal([:int, :term, :hup], shutdown_limit, () => serve(setup, options))
    })

    if received is some(signal) { Signals.exit_with_signal(signal) }
    exit_code
  }
}

fn serve(setup: Config, options: Options) -> u8 {
  host.run(setup, options.board.path(), options.launcher) catch lost {
    logbook.add("kiosk-host: {lost.message}")
    return 1
  }

  0
}
