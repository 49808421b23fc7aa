// Why counting the spans that overlap is the same as counting tanks.
part of neighborhoods

spec fn spells_of(own: History) -> [Span] { own.shortages.map(shortage => shortage.spell.span) }

proof fn one_spell_at_a_time(own: History, time: Int) {
  claim spans.depth_at(spells_of(own), time) == if is_dry_in(own, time) { 1 } else { 0 }

  // A tank's spells are apart, so it never counts as two.
  own.spells_rise()
}

proof fn depth_counts_tanks(members: [History], time: Int) {
  claim spans.depth_at(members.flat_map(own => spells_of(own)), time)
    == members.count(own => is_dry_in(own, time))

  if members.last() is some(last) {
    others = members[..members.size - 1]
    depth_counts_tanks(others, time)
    one_spell_at_a_time(last, time)
  }
}

proof fn depths_count_tanks(members: [History], dry: [Span], silences: [Span]) {
  require dry == members.flat_map(own => spells_of(own))
  require silences == members.flat_map(own => own.silences)
  claim every time in every_second() {
    (spans.depth_at(dry, time) >= members.size) == members.all(own => is_dry_in(own, time))
      and (spans.depth_at(dry, time) >= 1) == members.any(own => is_dry_in(own, time))
  } by {
    depth_counts_tanks(members, time)
  }

  claim every time in every_second() {
    (spans.depth_at(silences, time) >= 1) == members.any(own => is_silent_in(own, time))
  }
}
