// The watcher's part in a skip. It's recorded, then sent to the reader, and only then are the
// segments released, so a crash at any point loses nothing that isn't on record.
part of watcher

// A skip has to fit in the reserve, so a very long one only records its first segments' ends.
const max_recorded_ends = 4096

// One skip that frees nothing may have met a stuck segment. After a second, they may all be stuck.
const max_fruitless_skips = 2

// Decides who has to skip, and records it. Returns whether anyone does.
fn Watcher.record_skips(edit self, edit survey: Survey, conditions: Conditions) -> Bool {
  claim frees_no_more(survey.segments, (old survey).segments)

  var skip = @plan_skip(survey, conditions) else return false
  if not @confirm_segments(edit survey, skip.through.number) {
    // Where one has changed, many may have, and a plan for each of them would take too long.
    _ = @confirm_segments(edit survey, Int.max_value())
    skip = @plan_skip(survey, conditions) else return false
  }

  // The plan is settled before any way is looked at, so nothing that's found further on changes it.
  least = skip.through.number + 1
  skippers = skip.readers.map(index => @followers[index].reader)
  @confirm_further(edit survey, least, skippers.map(reader => ways.way_of(reader, @config.skip)))
  var entries = skip.readers.map(index => {
    reader = @followers[index].reader
    to = start_of(ways.order(ways.way_of(reader, @config.skip), least, survey.segments))
    from = min(@followers[index].gap_start(survey), to)
    Entry { at: Clock.now(), reader: reader.name, event: :skip, from, to }
  })

  // An unfinished segment's end isn't known yet.
  ends = survey.segments
    .filter(each => each.is_finished and entries.any(entry => each.number < entry.to.segment))
    .filter(each => skippers.any(reader => reader.needs(each)))
    .map(segment => segment.end())
  if edit entries.first() is some(first) { first.ends = copy ends.first_items(max_recorded_ends) }
  if not @recorder.add(entries, @locks, edit @warnings) { return false }
  @fruitless_skips.push(skip.through.name)
  true
}

fn Watcher.plan_skip(edit self, survey: Survey, conditions: Conditions) -> Skip? {
  // Until the first segments have settled, none seems to be finished, and all would look lost.
  if survey.is_early { return none }

  // A skip can't be taken back, so an error gets a few rounds to pass before it causes one.
  if @warnings.has_new_fault() { return none }

  // A reader whose last order couldn't be sent can't be moved, any more than a required one.
  var as_planned = readers_of(@followers).map(reader => Reader {
    ..reader,
    is_required: reader.is_required or @recorder.has_unsent_order(reader),
  })

  lead = @lead(conditions)
  if planner.is_too_late(survey, as_planned, conditions, lead) {
    @warnings.add("the space is running out, and skipping can't prevent it")
  }

  // A skip frees space at once, so it can wait for both sides' speeds to be known. Until then a
  // reader is taken to keep pace, which still has it skip when the room is down to its next
  // segment.
  for index, follower in @followers {
    edit reader = as_planned[index]
    if follower.meter.is_warming_up() or not @write_meter.covers_window() {
      reader.speed = max(reader.speed, conditions.write_speed)
    }
  }

  skip = try planner.plan(survey, as_planned, conditions, lead)
  if not @site.can_remove_segments() {
    @warnings.add("nobody is told to skip, since the watcher may not delete segments")
    return none
  }

  if @fruitless_skips.size >= max_fruitless_skips {
    @warnings.add("nobody is told to skip, since the last skips freed nothing")
    return none
  }

  skip
}

// Confirms the segments up to `last` that could be freed. Returns whether the survey was right.
fn Watcher.confirm_segments(edit self, edit survey: Survey, last: Natural) -> Bool {
  claim frees_no_more(survey.segments, (old survey).segments)

  var was_right = true
  for edit segment in survey.segments {
    if segment.number > last { break }
    if segment.can_go() and not @confirm(edit segment) { was_right = false }
  }

  was_right
}

// Confirms the segments from `least` on, as far as any of these ways goes.
fn Watcher.confirm_further(edit self, edit survey: Survey, least: Natural, chosen: [Way]) {
  claim frees_no_more(survey.segments, (old survey).segments)

  var walk = Walk(least)
  for edit segment in survey.segments {
    if segment.number < least { continue }
    if chosen.all(way => walk.stops_at(segment, way)) { break }

    // What this finds may be a reason to stop after all.
    _ = @confirm(edit segment)
    if chosen.all(way => walk.stops_at(segment, way)) { break }
    walk.pass(segment)
  }
}

// A listing doesn't show that a finished segment has been opened again, has a new owner or is
// immutable. So this looks at it, and corrects it. Returns whether it's none of those.
fn Watcher.confirm(edit self, edit segment: Segment) -> Bool {
  if may_have_writer(@site, segment.name, @config, edit @warnings) {
    @tracker.mark_reopened(segment.name)
    segment.is_finished = false
  } else if @check_immutable(segment.name) {
    segment.is_immutable = true
  }

  segment.can_go()
}

// The seconds that the space has to last, at the average speed. That's longer than the setting if a
// burst takes more. What piled up in a break that was longer than the window wasn't a burst.
fn Watcher.lead(self, conditions: Conditions) -> F64 {
  longest_burst = (@config.window + @config.delay()).float_seconds()
  max(@config.lead.float_seconds(), min(conditions.delay, longest_burst))
}

// Another state folder doesn't have the orders that were sent, so they're all sent again.
fn Watcher.forget_sent_orders(edit self) {
  claim @followers.size == old @followers.size and every index, follower in @followers {
    identical(follower.reader, Reader { ..(old @followers)[index].reader, skip_to: 0 })
  }

  for edit follower in @followers { follower.reader.skip_to = 0 }
}

// Sends the orders that are in the journal, to the least important reader first. A new run sends
// each reader's latest one again, in case the last run stopped between recording and sending it.
fn Watcher.send_orders(edit self, survey: Survey) {
  claim have_moved_fairly(old @followers, @followers)
  claim before tell(_, reader, _) { not reader.is_required }
  claim before Site.save_order(_, name, _) { (old @config).optional.has(name) }

  for index in reverse 0..@followers.size {
    edit reader = @followers[index].reader
    to = @recorder.order_to_send(reader) else continue
    if not survey.goes_up_to(to) {
      @warnings.add("{reader.name}'s order to skip to {to} is past the data, and is ignored")
      continue
    }

    tell(@site, edit reader, to) catch e {
      @warnings.add("can't tell {reader.name} to skip: {e}")
      continue
    }

    _ = @announce("told {reader.name} to skip to segment {to}")
  }
}

fn tell(place: Site, edit reader: Reader, to: Natural) {
  // A reader's segments are only released once its order has been saved.
  claim if reader.skip_to != old reader.skip_to {
    Site.save_order(reader: reader.name, skip_to: reader.skip_to) returned _
  }

  place.save_order(reader.name, to)
  reader.skip_to = to
}
