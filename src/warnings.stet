// Most trouble lasts for many rounds, so it's logged when it begins and not in each of them.
import ./output { ErrorLog }

// A fault that has lasted for this many rounds is no longer expected to pass by itself.
const rounds_to_recover = 3

pub type Warnings {
  log: ErrorLog,
  last_round: Set<Text> = Set(),
  this_round: Set<Text> = Set(),
  has_fault: Bool = false,  // in this round
  faulty_rounds: Int = 0,   // in a row, before this one
}

pub fn Warnings.new(take log: ErrorLog) -> Warnings { Warnings { log } }

pub fn Warnings.add(edit self, message: Str) {
  if not @last_round.has(message) and not @this_round.has(message) { @log.warn(message) }
  @this_round.add(message)
}

// Warns of a failed file operation, which leaves this round's picture worse than the truth.
pub fn Warnings.add_fault(edit self, message: Str) {
  @add(message)
  @has_fault = true
}

// Whether something has begun to fail so recently that it may yet pass.
pub fn Warnings.has_new_fault(self) -> Bool { @has_fault and @faulty_rounds < rounds_to_recover }

pub fn Warnings.begin_round(edit self) {
  @last_round = replace(edit @this_round, Set())
  @faulty_rounds = if @has_fault { @faulty_rounds + 1 } else { 0 }
  @has_fault = false
}
