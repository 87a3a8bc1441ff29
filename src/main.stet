// ahead watch SITE
// ahead status SITE
//
// Frees a telescope's data segments before their storage allowance runs out.
import cli
import io
import sockets
import ./site { Site }
import ./watcher { Watcher }

// Frees a telescope's data segments before their storage allowance runs out.
data Ahead { command: Command }

type Command =
  | watch(site: cli.File)   // follow the telescope and its readers until stopped
  | status(site: cli.File)  // print the latest speeds and prediction

Ahead is cli.Cli { command as "COMMAND" }

// How long a round has to finish after a signal.
const grace = 10s

fn watch(place: Site) -> u8 {
  settings = place.read_config() catch e { return io.report(2, "ahead: {e}") }
  _lock = place.lock() catch io.Error { reason: :busy, .. } {
    return io.report(1, "ahead: another watcher is running on this site")
  }

  var running = Watcher(place, settings)
  _ = sockets.until_signal([:int, :term, :hup], grace, () => running.run())
  0
}

fn print_status(place: Site) -> u8 {
  latest = place.read_status() else return io.report(1, "ahead: no watcher has run on this site")
  io.write_stdout(latest.describe())
  0
}

fn run(command: Command) -> u8 {
  match command {
    :watch(folder) => watch(Site(folder.path()))
    :status(folder) => print_status(Site(folder.path()))
  }
}

fn main() -> u8 {
  options = cli.read<Ahead>("ahead") catch e { return cli.report(e) }
  run(options.command) catch e { io.report(1, "ahead: {e}") }
}
