// Prints for the watcher, which has to go on freeing space whatever becomes of its output. An
// ordinary print waits for ever on a full pipe, and ends the program on a closed one.
import exec
import io
import net
import system
import tasks

// A line that isn't taken in this time is dropped.
const patience = 50ms

// It prints even after a signal, so that the last round's work is logged.
pub fn print(line: Str) {
  tasks.uncanceled(patience, () => io.write_stdout("{line}\n"))
}

// Standard error. If the system won't give a connection to that, it's the ordinary log.
pub type ErrorLog { connection: net.ConnId? = none }

pub fn ErrorLog.ordinary() -> ErrorLog { ErrorLog {} }

pub fn ErrorLog.open() -> ErrorLog {
  :ok(connection) = Exec.standard_stream(:error) else return ErrorLog {}
  ErrorLog { connection }
}

pub fn ErrorLog.warn(self, message: Str) {
  line: LogLine = "warning: {system.unquoted_line(message)}"
  some(connection) = @connection else return Log.line(line)
  _ = tasks.uncanceled(patience, () => Net.write(connection, "{line}\n"))
}
