// Most trouble lasts for many rounds, so it's logged when it begins and not in each of them.
import system

pub type Warnings { last_round: Set<Text> = Set(), this_round: Set<Text> = Set() }

pub fn Warnings.new() -> Warnings { Warnings {} }

pub fn Warnings.add(edit self, message: Str) {
  if not @last_round.has(message) and not @this_round.has(message) {
    Log.line("warning: {system.unquoted_line(message)}")
  }

  @this_round.add(message)
}

pub fn Warnings.begin_round(edit self) { @last_round = replace(edit @this_round, Set()) }
