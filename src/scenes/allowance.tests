// With the telescope and the readers at work, the allowance is kept, and nobody skips needlessly.
import server/scenarios { start_command, write_file }
import ./helpers/actors { Actor, position_text }
import ./helpers/drawn { Few, Place, Room }
import ./helpers/record { missed_data }
import ./helpers/segment_files { bytes_on_disk, protect, write_segment }
import ./helpers/sites { at_site, order_for, report, start_watcher, stop }
import ./helpers/telescope { Telescope }

// The telescope writes 50 bytes a second for a minute, while all of these read and the watcher
// runs.
fn observe_for_a_minute(edit actors: List<Actor>, pulsar_stalls_at: Int = 99) {
  settings = `"allowance": "1500", "required": ["imager"], "optional": ["pulsar", "quicklook"]`
  at_site("{settings}, \"lead\": 8, \"window\": 5, \"settle\": 1", () => {
    process = start_command("watch site")
    _ = Telescope { burst: 50, habit: :makes_next_early }.play(60, (second, written) => {
      if second == pulsar_stalls_at { actors[1].pace = 0 }
      for edit actor in actors { actor.act(written) }
      expect bytes_on_disk(40) <= 1500
    })

    // A last turn lets the readers obey the last orders, and the watcher see that.
    process.signal(:kill)
    for edit actor in actors { actor.act(3600) }
    write_file("site/ahead.json", "\{{settings.replace("1500", "1MB")}}")
    stop(start_watcher())

    expect actors[0].gaps == [] and order_for("imager") is none
    expect missed_data() == actors[1].missed_lines() + actors[2].missed_lines()
  })
}

fn actors_with(pulsar: Int, quicklook: Int) -> List<Actor> {
  [
    Actor { name: "imager", pace: 70 },
    Actor { name: "pulsar", pace: pulsar },
    Actor { name: "quicklook", pace: quicklook },
  ]
}

test "with everyone at work, the allowance is kept and the record is exact" with scenarios {
  set_time_limit(120s)
  (pulsar, quicklook) = (each(0, 25, 55), each(0, 30, 80))
  var actors = actors_with(pulsar, quicklook)
  observe_for_a_minute(edit actors)

  // Only a reader that's slower than the telescope loses anything.
  for actor in actors { expect actor.gaps.is_empty() == (actor.pace > 50) }
}

test "the allowance is kept when a reader that was keeping up stalls" with scenarios {
  set_time_limit(120s)
  var actors = actors_with(55, 10)
  observe_for_a_minute(edit actors, pulsar_stalls_at: each(10, 21, 30))
  expect not actors[1].gaps.is_empty()
}

// Starts a watcher with the default times when 1,600 bytes are used, and the telescope writes 10 a
// second, `burst` at a time. It plays for two windows, and expects the allowance to be kept.
fn start_far_behind(
  edit actor: Actor,
  has_reported: Bool = true,
  burst: Int = 10,
  allowance: Int = 2000,
  protected: [Int] = [],
) {
  at_site(`"optional": ["quicklook"], ` + "\"allowance\": \"{allowance}\"", () => {
    for number in 6..=16 { write_segment(number) }
    if has_reported { report(actor.name, position_text(actor.place)) }
    process = start_command("watch site")
    telescope = Telescope { last_full: 16, burst, period: burst / 10, habit: :touches_when_idle }
    _ = telescope.play(120, (second, written) => {
      if second == 10 {
        for number in protected { protect(number) }
      }

      actor.act(written)
      expect bytes_on_disk(30) <= allowance
    })

    stop(process)
    if not actor.gaps.is_empty() { return }
    if protected.is_empty() { expect order_for(actor.name) is none }

    // Its order may have come after its last turn.
    order = actor.order()
    pending = "{actor.name} {position_text(actor.place)} {order}:0\n"
    expect missed_data() == if 100 * order > actor.place { pending } else { "" }
  })
}

test "a reader that's catching up from far behind loses nothing, though it reports seldom"
    with scenarios {
  set_time_limit(120s)
  (report_period, seconds_since_report, has_reported) =
    each((1, 0, true), (20, 0, true), (20, 0, false), (20, 15, true), (25, 0, true))
  var actor = Actor { name: "quicklook", pace: 11, report_period, seconds_since_report }
  start_far_behind(edit actor, has_reported)
  expect actor.gaps == []
}

test "the allowance is kept while it waits to learn the speed of a reader that's stalled"
    with scenarios {
  set_time_limit(120s)
  var actor = Actor { name: "quicklook", pace: 0, place: each(100, 199) }
  start_far_behind(edit actor, burst: each(10, 100), allowance: each(2000, 2050))
  expect actor.gaps != []
}

type AnyPace = Int where 0 <= it <= 11

test "the allowance is kept whatever a reader's pace, though a run of segments is made immutable" (
  first: Few,
  count: Place,
  pace: AnyPace,
) with scenarios {
  set_time_limit(120s)
  var actor = Actor { name: "quicklook", pace }
  start_far_behind(edit actor, protected: List.filled_by(count, index => first + index))
}

// Starts a watcher when ten segments are there. The telescope adds a whole one every `period`
// seconds from `first` on. It plays for two minutes, and expects the allowance to be kept.
fn play_bursts(edit actor: Actor, period: Int, first: Int, allowance: Int, lead: Int = 60) {
  settings = `"optional": ["quicklook"], ` + "\"allowance\": \"{allowance}\", \"lead\": {lead}"
  at_site(settings, () => {
    for number in 6..=10 { write_segment(number) }
    actor.report()
    process = start_command("watch site")
    _ = Telescope { last_full: 10, burst: 100, period, first }.play(120, (_, written) => {
      expect bytes_on_disk(written / 100) <= allowance
      actor.act(written)
    })

    stop(process)
  })
}

test "a reader that keeps pace isn't skipped because a run begins just before a burst"
    with scenarios {
  var actor = Actor { name: "quicklook", pace: 4 }
  play_bursts(edit actor, period: 25, first: 2, allowance: 1600)
  expect actor.gaps == []
}

type Period = Int where 4 <= it <= 50
type Phase = Int where 0 <= it <= 49

test "with four segments of room, a reader that keeps pace with any bursts loses nothing" (
  period: Period,
  phase: Phase,
  room: Room,
) with scenarios {
  set_time_limit(120s)
  var actor = Actor { name: "quicklook", pace: 100.ceil_div(period) }
  play_bursts(edit actor, period, first: 1 + phase % period, allowance: 1400 + room)
  expect actor.gaps == []
}

test "there's room for the next burst, though that's further off than the lead" with scenarios {
  var actor = Actor { name: "quicklook", pace: 0 }
  play_bursts(edit actor, period: 25, first: 10, allowance: 1350, lead: 10)
  expect actor.gaps != []
}

type Lead = Int where 4 <= it <= 60
type Pace = Int where 0 <= it <= 4

// Nothing can be known of the first burst, so there's room for that.
test "the allowance is kept, whatever the bursts, the lead and the reader's pace" (
  period: Period,
  lead: Lead,
  pace: Pace,
) with scenarios {
  set_time_limit(120s)
  var actor = Actor { name: "quicklook", pace }
  play_bursts(edit actor, period, first: period, allowance: each(1100, 1190, 1290), lead)
}
