// Why a plan isn't empty when there's something to pick up. The last visit to be placed had
// finds lying at its first stop, and no later step can take them from it.
//
// And why it uses the allowance. An added visit changes nothing on earlier days, and dropping the
// walks that it leaves idle changes nothing at all.
part of survey

// What `lying_finds` works out for one day.
spec fn lying_on(forecast: Forecast, is_walked: [Bool], survival: Survival, day: Int) -> F64 {
  claim 0.0 <= result <= new_finds(forecast, day)
  claim if 0 <= day < forecast.days.size and forecast.days[day].finds > 0.0 { result > 0.0 }

  if day < 0 or day >= forecast.days.size { return 0.0 }
  left = if is_walked.get(day - 1) == true or was_picked_up(forecast, day - 1) {
    0.0
  } else {
    lying_on(forecast, is_walked, survival, day - 1)
  }

  left * survival + forecast.days[day].finds
}

// Whether the plan walks that point, by day.
spec fn walks_at(visits: [Visit], point: Int, day_count: Int) -> [Bool] {
  range_list(0, day_count).map(day => is_planned(visits, point, day))
}

// What's still lying there from the day before.
spec fn left_for(forecast: Forecast, is_walked: [Bool], survival: Survival, day: Int) -> F64 {
  if is_walked.get(day - 1) == true or was_picked_up(forecast, day - 1) {
    0.0
  } else {
    lying_on(forecast, is_walked, survival, day - 1)
  }
}

proof fn only_earlier_walks_matter(
  forecast: Forecast,
  one: [Bool],
  other: [Bool],
  survival: Survival,
  day: Int,
) {
  require every past in 0..day { one.get(past) == other.get(past) }
  claim identical(lying_on(forecast, one, survival, day), lying_on(forecast, other, survival, day))
}

// Whether there's a gain only where finds are lying.
spec fn are_gains(gains: [F64], forecast: Forecast, is_walked: [Bool], survival: Survival) -> Bool {
  gains.size == forecast.days.size and every day, gain in gains {
    if gain > 0.0 { lying_on(forecast, is_walked, survival, day) > 0.0 }
  }
}

spec fn adds_finds(gains: [List<F64>], forecasts: [Forecast], point: Int, day: Int) -> Bool {
  is_snow_free(forecasts, point, day)
    and point < gains.size
    and day < gains[point].size
    and gains[point][day] > 0.0
}

spec fn Ledger.has_true_gains(self, forecasts: [Forecast]) -> Bool {
  @gains.size == @walked.size == forecasts.size and every point, forecast in forecasts {
    are_gains(@gains[point], forecast, @walked[point], @survival)
  }
}

// Whether those stops on that day were set to `is_walked`, and nothing else has changed.
spec fn is_marked(
  before: [List<Bool>],
  after: [List<Bool>],
  day: Int,
  stops: [Stop],
  is_walked: Bool,
) -> Bool {
  after.size == before.size and every point, row in after {
    row.size == before[point].size and every at, mark in row {
      mark
        == if at == day and any stop in stops { stop.point == point } {
          is_walked
        } else {
          before[point][at]
        }
    }
  }
}

spec fn saves_finds(walked: [List<Bool>], forecasts: [Forecast], survival: Survival) -> Bool {
  any point, row in walked {
    point < forecasts.size and any day, is_walked in row {
      is_walked and lying_on(forecasts[point], row, survival, day) > 0.0
    }
  }
}

// Whether the ledger has just these visits, and any walks save something between them.
spec fn Ledger.tracks(self, visits: [Visit], forecasts: [Forecast]) -> Bool {
  shows_walks(@walked, forecasts, visits)
    and @has_true_gains(forecasts)
    and (walks_nothing(visits) or saves_finds(@walked, forecasts, @survival))
}

spec fn Ledger.offers_nothing(self, forecasts: [Forecast], day: Int) -> Bool {
  @has_bare_point.get(day) != true
    or every point in 0..forecasts.size { not adds_finds(@gains, forecasts, point, day) }
}

spec fn Ledger.offers_nothing_to(
  self,
  visits: [Visit],
  forecasts: [Forecast],
  limits: Limits,
) -> Bool {
  limits.points_per_visit == 0 or every visit in visits { @offers_nothing(forecasts, visit.day) }
}

spec fn keeps_booked_days(before: [Visit], after: [Visit], limits: Limits) -> Bool {
  after.size == before.size and every at, visit in before {
    if limits.is_booked(visit.day) { after[at].day == visit.day }
  }
}

proof fn a_gainful_visit_saves_finds(
  before: Ledger,
  after: Ledger,
  visit: Visit,
  forecasts: [Forecast],
) {
  require before.has_true_gains(forecasts), identical(after.survival, before.survival)
  require is_marked(before.walked, after.walked, visit.day, visit.stops, true)
  require visit.stops.size > 0, adds_finds(before.gains, forecasts, visit.stops[0].point, visit.day)
  require visit.day < before.walked[visit.stops[0].point].size
  claim saves_finds(after.walked, forecasts, after.survival)

  point = visit.stops[0].point
  only_earlier_walks_matter(
    forecasts[point],
    before.walked[point],
    after.walked[point],
    before.survival,
    visit.day,
  )
}

proof fn visits_decide_the_walks(
  one: [List<Bool>],
  other: [List<Bool>],
  forecasts: [Forecast],
  visits: [Visit],
) {
  require shows_walks(one, forecasts, visits), shows_walks(other, forecasts, visits)
  claim one == other
}

spec fn keeps_limits(visits: [Visit], forecasts: [Forecast], limits: Limits) -> Bool {
  visits.size <= limits.visits_left()
    and are_on_separate_days(visits)
    and (every visit in visits { is_allowed(visit, forecasts, limits) })
    and every day in limits.booked_days { has_visit_on(visits, day) }
}

// Whether the visits are fit to be printed: in date order, and with no walk that saves nothing.
spec fn is_proposal(
  visits: [Visit],
  forecasts: [Forecast],
  limits: Limits,
  survival: Survival,
) -> Bool {
  keeps_limits(visits, forecasts, limits)
    and (every at in 1..visits.size { visits[at - 1].day < visits[at].day })
    and every visit in visits {
      (visit.stops.size > 0 or limits.is_booked(visit.day))
        and counts_only_new_finds(visit, forecasts)
        and every stop in visit.stops {
          finds_left(visits, forecasts, survival, stop.point, visit.day) > 0.0
        }
    }
}

spec fn shows_finds_left(
  lying: [List<F64>],
  visits: [Visit],
  forecasts: [Forecast],
  survival: Survival,
) -> Bool {
  lying.size == forecasts.size and every point, row in lying {
    row.size == forecasts[point].days.size and every day, finds in row {
      identical(finds, finds_left(visits, forecasts, survival, point, day))
    }
  }
}

// Whether `after` has just those walks of `before` that save something.
spec fn keeps_what_saves(
  before: [Visit],
  after: [Visit],
  forecasts: [Forecast],
  survival: Survival,
) -> Bool {
  every point, forecast in forecasts {
    every day in 0..forecast.days.size {
      is_planned(after, point, day)
        == (is_planned(before, point, day)
          and finds_left(before, forecasts, survival, point, day) > 0.0)
    }
  }
}

proof fn saving_is_having_a_walk(
  walked: [List<Bool>],
  visits: [Visit],
  forecasts: [Forecast],
  survival: Survival,
) {
  require shows_walks(walked, forecasts, visits)
  claim saves_finds(walked, forecasts, survival) == any point, forecast in forecasts {
    any day in 0..forecast.days.size {
      is_planned(visits, point, day) and finds_left(visits, forecasts, survival, point, day) > 0.0
    }
  }

  prove every point, row in walked { row == walks_at(visits, point, forecasts[point].days.size) }
}

proof fn idle_walks_take_nothing(
  forecast: Forecast,
  before: [Bool],
  after: [Bool],
  survival: Survival,
  day: Int,
) {
  require before.size == after.size,
    every at, is_walked in after {
      is_walked == (before[at] and lying_on(forecast, before, survival, at) > 0.0)
    }

  claim lying_on(forecast, after, survival, day) == lying_on(forecast, before, survival, day)

  if day > 0 {
    idle_walks_take_nothing(forecast, before, after, survival, day - 1)
  }
}

proof fn idle_walks_change_nothing(
  before: [Visit],
  after: [Visit],
  forecasts: [Forecast],
  survival: Survival,
) {
  require keeps_what_saves(before, after, forecasts, survival)
  claim every point, forecast in forecasts {
    every day in 0..forecast.days.size {
      finds_left(after, forecasts, survival, point, day)
        == finds_left(before, forecasts, survival, point, day)
    }
  } by {
    idle_walks_take_nothing(
      forecast,
      walks_at(before, point, forecast.days.size),
      walks_at(after, point, forecast.days.size),
      survival,
      day,
    )
  }
}

proof fn an_added_visit_leaves_the_past(
  before: [Visit],
  extra: Visit,
  added: [Visit],
  after: [Visit],
  forecasts: [Forecast],
  limits: Limits,
  survival: Survival,
) {
  require is_proposal(before, forecasts, limits, survival)
  require is_proposal(after, forecasts, limits, survival)
  require identical(added, before + [extra]), keeps_what_saves(added, after, forecasts, survival)
  require is_allowed(extra, forecasts, limits), extra.stops.size > 0
  require finds_left(before, forecasts, survival, extra.stops[0].point, extra.day) > 0.0
  claim has_visit_on(after, extra.day) and not walks_nothing(after)
  claim every past in 0..extra.day {
    (if has_visit_on(before, past) { has_visit_on(after, past) })
      and if leaves_nothing_for(before, forecasts, survival, past) {
        leaves_nothing_for(after, forecasts, survival, past)
      }
  }

  prove every point, forecast in forecasts {
    every day in 0..extra.day + 1 {
      finds_left(added, forecasts, survival, point, day)
        == finds_left(before, forecasts, survival, point, day)
    }
  } by {
    only_earlier_walks_matter(
      forecast,
      walks_at(added, point, forecast.days.size),
      walks_at(before, point, forecast.days.size),
      survival,
      day,
    )
  }

  idle_walks_change_nothing(added, after, forecasts, survival)
  prove every visit in before {
    if visit.day < extra.day and visit.stops.size > 0 {
      is_planned(added, visit.stops[0].point, visit.day)
        and is_planned(after, visit.stops[0].point, visit.day)
    }
  }
}
