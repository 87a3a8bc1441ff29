// ahead watch SITE
//
// Frees a telescope's data segments before their storage allowance runs out.
import cli
import io
import sockets
import ./site { Site }
import ./watcher { Watcher }

// Frees a telescope's data segments before their storage allowance runs out.
data Ahead { command: Command }

type Command =
  | watch(site: cli.File)  // follow the telescope and its readers until stopped

Ahead is cli.Cli { command as "COMMAND" }

// How long a round has to finish after a signal.
const grace = 10s

fn watch(place: Site) -> u8 {
  settings = place.read_config() catch e { return io.report(2, "ahead: {e}") }
  _lock = place.lock() catch io.Error { reason: :busy, .. } {
    return io.report(1, "ahead: another watcher is running on this site")
  }

  var running = Watcher(place, settings)
  _ = sockets.until_signal([:int, :term, :hup], grace, () => running.run())
  0
}

fn run(command: Command) -> u8 {
  match command {
    :watch(folder) => watch(Site(folder.path()))
  }
}

fn main() -> u8 {
  options = cli.read<Ahead>("ahead") catch e { return cli.report(e) }
  run(options.command) catch e { io.report(1, "ahead: {e}") }
}
