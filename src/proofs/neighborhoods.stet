// Why counting the spans that overlap is the same as counting tanks, and why the spans' starts are
// the only moments to look at for doubt.
part of neighborhoods

spec fn spells_of(own: History) -> [Span] { own.shortages.map(shortage => shortage.spell.span) }

proof fn one_spell_at_a_time(own: History, time: Int) {
  claim spans.depth_at(spells_of(own), time) == if is_dry_in(own, time) { 1 } else { 0 }

  // A tank's spells are apart, so it never counts as two.
  own.spells_rise()
}

proof fn depth_counts_tanks(members: [History], time: Int) {
  claim spans.depth_at(members.flat_map(own => spells_of(own)), time)
    == members.count(own => is_dry_in(own, time))

  if members.last() is some(last) {
    others = members[..members.size - 1]
    depth_counts_tanks(others, time)
    one_spell_at_a_time(last, time)
  }
}

proof fn depths_count_tanks(members: [History], dry: [Span], silences: [Span]) {
  require dry == members.flat_map(own => spells_of(own))
  require silences == members.flat_map(own => own.silences)
  claim every time in every_second() {
    (spans.depth_at(dry, time) >= members.size) == members.all(own => is_dry_in(own, time))
      and (spans.depth_at(dry, time) >= 1) == members.any(own => is_dry_in(own, time))
  } by {
    depth_counts_tanks(members, time)
  }

  claim every time in every_second() {
    (spans.depth_at(silences, time) >= 1) == members.any(own => is_silent_in(own, time))
  }
}

spec fn has_all_spans(all: [Span], members: [History]) -> Bool {
  every own in members {
    (every shortage in own.shortages { all.has(shortage.spell.span) })
      and every silence in own.silences { all.has(silence) }
  }
}

spec fn starts_in_doubt(members: [History], span: Span) -> Bool {
  is_in_doubt(members, Instant { time: span.from })
    or is_in_doubt(members, Instant { time: span.from, is_just_after: true })
}

proof fn doubt_begins_with_a_span(members: [History], all: [Span]) {
  require has_all_spans(all, members)
  claim every instant: Instant {
    if is_in_doubt(members, instant) {
      any span in all { starts_in_doubt(members, span) }
    }
  } by {
    doubt_goes_back(members, all, instant)
  }
}

// If no span starts at a moment, the spans that hold it also hold the moments just before it.
proof fn doubt_goes_back(members: [History], all: [Span], instant: Instant) {
  require has_all_spans(all, members)
  decreases instant.time - units.start_of_time
  claim if is_in_doubt(members, instant) {
    any span in all { starts_in_doubt(members, span) }
  }

  if is_in_doubt(members, instant) and every span in all { span.from != instant.time } {
    earlier = Instant { time: instant.time - 1, is_just_after: true }
    prove is_in_doubt(members, earlier)
    doubt_goes_back(members, all, earlier)
  }
}
