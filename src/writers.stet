// The rule for whether the telescope may still be writing a segment or a leftover.
import ./config { Config }
import ./site { Site }
import ./warnings { Warnings }

pub type Writer = absent | present | unknown

// `answer` is none if Linux can't tell. Only the operator can accept that.
table judge(answer: Bool?, trust_settle: Bool) -> Writer {
  some(true)  | _     => :present
  some(false) | _     => :absent
  none        | true  => :absent
  none        | false => :unknown
}

pub fn find_writer(place: Site, name: Str, settings: Config) -> Writer {
  claim if succeeds and result is :absent {
    last Site.has_writer(_, name) returned said
      and (said == false or (said is none and settings.trust_settle))
  }

  judge(place.has_writer(name), settings.trust_settle)
}

// Whether a segment has to be kept for a writer's sake. It warns unless that's known for sure.
pub fn may_have_writer(place: Site, name: Str, settings: Config, edit log: Warnings) -> Bool {
  claim if not result {
    last Site.has_writer(_, name) returned said
      and (said == false or (said is none and settings.trust_settle))
  }

  // Doubt keeps a segment only if the operator hasn't set `trust_settle`.
  claim every Site.has_writer(_, _) returned said {
    result == (said == true or (said is none and not settings.trust_settle))
  }

  writer = find_writer(place, name, settings) catch e {
    log.add_fault("can't tell whether a segment is still being written: {e}")
    return true
  }

  if writer is :unknown {
    log.add(
      "some segments are kept, since Linux can't say whether they're still being written, as for "
        + "another user's files or on a network disk. To go by settle alone, set trust_settle"
    )
  }

  writer is not :absent
}

// Whether a segment will be kept because Linux can't tell. An error says nothing of that, and is
// reported once the segment is due to be finished.
pub fn is_in_doubt(place: Site, name: Str, settings: Config) -> Bool {
  // With `trust_settle` it never is, so there's no need to ask.
  not settings.trust_settle
    and (find_writer(place, name, settings) catch _ { return false }) is :unknown
}
