// Why the list of all refills has each tank's own, and so each stop is at a refill of its tank.
part of findings

spec fn name_their_tanks(histories: [History]) -> Bool {
  every tank, own in histories {
    every refill in own.refills { refill.site.tank == tank }
  }
}

proof fn count_of_one_tank(histories: [History], tank: Int) {
  require name_their_tanks(histories)
  claim count_at(histories.flat_map(own => own.refills), tank)
    == if 0 <= tank < histories.size { histories[tank].refills.size } else { 0 }

  if histories.size > 0 { count_of_one_tank(histories[..histories.size - 1], tank) }
}

proof fn each_tank_has_its_refills(histories: [History]) {
  require name_their_tanks(histories)
  claim every tank, own in histories {
    count_at(histories.flat_map(each => each.refills), tank) == own.refills.size
  } by {
    count_of_one_tank(histories, tank)
  }
}

proof fn Findings.stops_follow_the_plan(self) {
  require name_their_tanks(@histories)
  require identical(@matching.plan.refills, @histories.flat_map(own => own.refills))
  claim @stops_are_at_refills()

  // Each refill in the plan comes from the history of the tank that it names.
  prove every refill in @matching.plan.refills {
    refill.site.tank < @histories.size and @histories[refill.site.tank].refills.has(refill)
  }

  // The plan's timetables put each stop within its refill, and this bounds its liters.
  plan.never_more_than_poured(@matching.plan)
}
