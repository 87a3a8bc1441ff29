// A reader that has been made required may have an order from when it was optional. This cuts it
// back, so that it passes only segments that are gone.
part of watcher

fn Watcher.cut_old_orders(edit self, survey: Survey) {
  if survey.segments.is_empty() { return @cut_old_orders_blind() }
  @has_seen_segments = true
  @cut_orders_to(reader => reader.furthest_order(survey.segments))
}

// For a round that has failed, or has found no segments. If no round has found any yet, then any
// may be there, so an order mustn't pass a single one. Otherwise the last cut stands.
fn Watcher.cut_old_orders_blind(edit self) {
  if not @has_seen_segments { @cut_orders_to(_ => 0) }
}

// It goes by the order's file, which the record may not match.
fn Watcher.cut_orders_to(edit self, furthest: fn(Reader) -> Natural) {
  for index in 0..@config.required.size {
    reader = @followers[index].reader
    {
      order = @site.read_order(reader.name) else continue
      to = furthest(reader)
      if order <= to { continue }
      @site.cut_order(reader.name, to)
      _ = @announce("cut {reader.name}'s order back to segment {to}, since it's required")
    } catch e {
      @warnings.add("can't make sure that no old order takes {reader.name} too far: {e}")
    }
  }
}
