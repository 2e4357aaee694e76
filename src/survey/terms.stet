// Every term that the survey's claims use. None of this runs, and it's kept apart from the code
// that it judges. proofs/survey.stet has the lemmas.
part of survey

// What `plan` needs and promises.

pub spec fn Limits.has_room_for_bookings(self) -> Bool {
  @booked_days.size <= @visits_left()
    and @booked_days.all_distinct(day => day)
    and every day in @booked_days { day >= @first_day }
}

pub spec fn cover_the_same_days(forecasts: [Forecast]) -> Bool {
  every forecast in forecasts { forecast.days.size == forecasts[0].days.size }
}

pub spec fn is_snow_free(forecasts: [Forecast], point: Int, day: Int) -> Bool {
  0 <= point < forecasts.size
    and 0 <= day < forecasts[point].days.size
    and forecasts[point].days[day].snowfall == 0
    and forecasts[point].days[day].morning is :old_ice | :ground
    and forecasts[point].days[day].evening is :old_ice | :ground
}

pub spec fn is_allowed(visit: Visit, forecasts: [Forecast], limits: Limits) -> Bool {
  visit.day >= limits.first_day
    and visit.stops.size <= limits.points_per_visit
    and visit.stops.all_distinct(stop => stop.point)
    and every stop in visit.stops { is_snow_free(forecasts, stop.point, visit.day) }
}

pub spec fn has_visit_on(visits: [Visit], day: Int) -> Bool {
  any visit in visits { visit.day == day }
}

pub spec fn is_planned(visits: [Visit], point: Int, day: Int) -> Bool {
  any visit in visits {
    visit.day == day and any stop in visit.stops { stop.point == point }
  }
}

pub spec fn walks_nothing(visits: [Visit]) -> Bool {
  every visit in visits { visit.stops.is_empty() }
}

// Whether finds come out at that point on a day when it can be searched.
pub spec fn is_worth_walking(forecasts: [Forecast], point: Int, day: Int) -> Bool {
  is_snow_free(forecasts, point, day) and forecasts[point].days[day].finds > 0.0
}

// Whether no point is worth walking on a booked day, nor on another if there's a visit to spare.
pub spec fn has_nothing_in_reach(forecasts: [Forecast], limits: Limits) -> Bool {
  limits.points_per_visit == 0 or every point, forecast in forecasts {
    every day in limits.first_day..forecast.days.size {
      if limits.is_booked(day) or limits.visits > limits.visits_made + limits.booked_days.size {
        not is_worth_walking(forecasts, point, day)
      }
    }
  }
}

// Whether the log has a walk on that day, with no cover in the evening.
pub spec fn was_picked_up(forecast: Forecast, day: Int) -> Bool {
  0 <= day < forecast.days.size
    and forecast.days[day].was_walked
    and forecast.days[day].evening is :old_ice | :ground
}

// All that has emerged by that day since the team last picked the point's finds up.
pub spec fn new_finds(forecast: Forecast, day: Int) -> F64 {
  claim result >= 0.0

  if day < 0 or day >= forecast.days.size { return 0.0 }
  earlier = if was_picked_up(forecast, day - 1) { 0.0 } else { new_finds(forecast, day - 1) }
  earlier + forecast.days[day].finds
}

// Whether each walk is for some finds, and for none that were picked up on an earlier day.
pub spec fn counts_only_new_finds(visit: Visit, forecasts: [Forecast]) -> Bool {
  every stop in visit.stops {
    stop.point < forecasts.size and 0.0 < stop.finds <= new_finds(forecasts[stop.point], visit.day)
  }
}

// What `lying_finds` works out for one day.
spec fn lying_on(forecast: Forecast, is_walked: [Bool], survival: Survival, day: Int) -> F64 {
  claim 0.0 <= result <= new_finds(forecast, day)
  claim if 0 <= day < forecast.days.size and forecast.days[day].finds > 0.0 { result > 0.0 }

  if day < 0 or day >= forecast.days.size { return 0.0 }
  left = if is_walked.get(day - 1) == true or was_picked_up(forecast, day - 1) {
    0.0
  } else {
    lying_on(forecast, is_walked, survival, day - 1)
  }

  left * survival + forecast.days[day].finds
}

// Whether the plan walks that point, by day.
spec fn walks_at(visits: [Visit], point: Int, day_count: Int) -> [Bool] {
  range_list(0, day_count).map(day => is_planned(visits, point, day))
}

// What's lying at a point on that day, after the earlier walks in the log and in the plan.
pub spec fn finds_left(
  visits: [Visit],
  forecasts: [Forecast],
  survival: Survival,
  point: Int,
  day: Int,
) -> F64 {
  forecast = forecasts.get(point) else return 0.0
  lying_on(forecast, walks_at(visits, point, forecast.days.size), survival, day)
}

// Whether another visit on that day would find nothing at any point that's free of snow.
pub spec fn leaves_nothing_for(
  visits: [Visit],
  forecasts: [Forecast],
  survival: Survival,
  day: Int,
) -> Bool {
  every point in 0..forecasts.size {
    if is_snow_free(forecasts, point, day) {
      finds_left(visits, forecasts, survival, point, day) == 0.0
    }
  }
}

// Whether a visit is only left unused if no free day that's open to survey has anything for it.
pub spec fn uses_the_allowance(
  visits: [Visit],
  forecasts: [Forecast],
  limits: Limits,
  survival: Survival,
) -> Bool {
  visits.size >= limits.visits_left()
    or limits.points_per_visit == 0
    or forecasts.is_empty()
    or every day in limits.first_day..forecasts[0].days.size {
      has_visit_on(visits, day) or leaves_nothing_for(visits, forecasts, survival, day)
    }
}

// What holds of the ledger.

pub spec fn shows_walks(walked: [List<Bool>], forecasts: [Forecast], visits: [Visit]) -> Bool {
  walked.size == forecasts.size and every point, row in walked {
    row.size == forecasts[point].days.size
      and every day, is_walked in row { is_walked == is_planned(visits, point, day) }
  }
}

// What's still lying there from the day before.
spec fn left_for(forecast: Forecast, is_walked: [Bool], survival: Survival, day: Int) -> F64 {
  if is_walked.get(day - 1) == true or was_picked_up(forecast, day - 1) {
    0.0
  } else {
    lying_on(forecast, is_walked, survival, day - 1)
  }
}

// Whether there's a gain only where finds are lying.
spec fn are_gains(gains: [F64], forecast: Forecast, is_walked: [Bool], survival: Survival) -> Bool {
  gains.size == forecast.days.size and every day, gain in gains {
    if gain > 0.0 { lying_on(forecast, is_walked, survival, day) > 0.0 }
  }
}

// Whether that point can be searched on that day, and has a score above 0.
spec fn adds_finds(scores: [List<F64>], forecasts: [Forecast], point: Int, day: Int) -> Bool {
  is_snow_free(forecasts, point, day)
    and point < scores.size
    and day < scores[point].size
    and scores[point][day] > 0.0
}

spec fn Ledger.has_true_gains(self, forecasts: [Forecast]) -> Bool {
  @gains.size == @walked.size == forecasts.size and every point, forecast in forecasts {
    are_gains(@gains[point], forecast, @walked[point], @survival)
  }
}

// Whether those stops on that day were set to `is_walked`, and nothing else has changed.
spec fn is_marked(
  before: [List<Bool>],
  after: [List<Bool>],
  day: Int,
  stops: [Stop],
  is_walked: Bool,
) -> Bool {
  after.size == before.size and every point, row in after {
    row.size == before[point].size and every at, mark in row {
      mark
        == if at == day and any stop in stops { stop.point == point } {
          is_walked
        } else {
          before[point][at]
        }
    }
  }
}

spec fn saves_finds(walked: [List<Bool>], forecasts: [Forecast], survival: Survival) -> Bool {
  any point, row in walked {
    point < forecasts.size and any day, is_walked in row {
      is_walked and lying_on(forecasts[point], row, survival, day) > 0.0
    }
  }
}

// Whether the ledger has just these visits, and any walks save something between them.
spec fn Ledger.tracks(self, visits: [Visit], forecasts: [Forecast]) -> Bool {
  shows_walks(@walked, forecasts, visits)
    and @has_true_gains(forecasts)
    and (walks_nothing(visits) or saves_finds(@walked, forecasts, @survival))
}

spec fn Ledger.offers_nothing(self, forecasts: [Forecast], day: Int) -> Bool {
  @has_bare_point.get(day) != true
    or every point in 0..forecasts.size { not adds_finds(@gains, forecasts, point, day) }
}

spec fn Ledger.offers_nothing_to(
  self,
  visits: [Visit],
  forecasts: [Forecast],
  limits: Limits,
) -> Bool {
  limits.points_per_visit == 0 or every visit in visits { @offers_nothing(forecasts, visit.day) }
}

// What the steps of the search promise each other.

spec fn are_on_separate_days(visits: [Visit]) -> Bool { visits.all_distinct(visit => visit.day) }

spec fn LoopBrake.most_rounds_left(self) -> Int { Int(u64.max_value()) - Int(@most_saved_bits) }

spec fn keeps_booked_days(before: [Visit], after: [Visit], limits: Limits) -> Bool {
  after.size == before.size and every at, visit in before {
    if limits.is_booked(visit.day) { after[at].day == visit.day }
  }
}

spec fn keeps_limits(visits: [Visit], forecasts: [Forecast], limits: Limits) -> Bool {
  visits.size <= limits.visits_left()
    and are_on_separate_days(visits)
    and (every visit in visits { is_allowed(visit, forecasts, limits) })
    and every day in limits.booked_days { has_visit_on(visits, day) }
}

// Whether the visits are fit to be printed: in date order, and with no walk that saves nothing.
spec fn is_proposal(
  visits: [Visit],
  forecasts: [Forecast],
  limits: Limits,
  survival: Survival,
) -> Bool {
  keeps_limits(visits, forecasts, limits)
    and (every at in 1..visits.size { visits[at - 1].day < visits[at].day })
    and every visit in visits {
      (visit.stops.size > 0 or limits.is_booked(visit.day))
        and counts_only_new_finds(visit, forecasts)
        and every stop in visit.stops {
          finds_left(visits, forecasts, survival, stop.point, visit.day) > 0.0
        }
    }
}

spec fn shows_finds_left(
  lying: [List<F64>],
  visits: [Visit],
  forecasts: [Forecast],
  survival: Survival,
) -> Bool {
  lying.size == forecasts.size and every point, row in lying {
    row.size == forecasts[point].days.size and every day, finds in row {
      identical(finds, finds_left(visits, forecasts, survival, point, day))
    }
  }
}

// Whether `after` has just those walks of `before` that save something.
spec fn keeps_what_saves(
  before: [Visit],
  after: [Visit],
  forecasts: [Forecast],
  survival: Survival,
) -> Bool {
  every point, forecast in forecasts {
    every day in 0..forecast.days.size {
      is_planned(after, point, day)
        == (is_planned(before, point, day)
          and finds_left(before, forecasts, survival, point, day) > 0.0)
    }
  }
}
