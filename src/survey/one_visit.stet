// Chooses the day and the points for one visit, given all the others.
part of survey

// A ceiling is added up in another order than a visit's finds, so rounding could leave it just
// under them. It's multiplied by this before it rules a day out.
const ceiling_padding = 1.0001

// A cutoff's share of the least stop. See `cutoff_to_beat`.
const just_under = 0.999

// Takes the bare points with the highest scores on that day, and gives each stop its score as its
// finds. The scores are by point and then by day, and the caller chooses what they measure.
fn best_visit_on(day: Size, scores: [List<F64>], forecasts: [Forecast], limits: Limits) -> Visit {
  proved require day >= limits.first_day
  claim result.day == day and is_allowed(result, forecasts, limits)
  claim every stop in result.stops {
    stop.finds > 0.0 and adds_finds(scores, forecasts, stop.point, day)
  }

  claim if limits.points_per_visit > 0
      and any point in 0..forecasts.size { adds_finds(scores, forecasts, point, day) } {
    result.stops.size > 0
  }

  var stops = List<Stop>(), least = 0.0
  for point, forecast in forecasts {
    invariant least >= 0.0 and (least == 0.0 or stops.size > 0)
    invariant every stop in stops {
      stop.point < point and is_snow_free(forecasts, stop.point, day)
    }

    invariant stops.all_distinct(stop => stop.point)
    invariant every stop in stops {
      stop.finds > 0.0 and adds_finds(scores, forecasts, stop.point, day)
    }

    finds = scores[point][day]
    if finds > least and forecast.days[day].is_bare() { stops.push(Stop { point, finds }) }

    // Thinning them out on the way is much quicker than sorting them all.
    if stops.size > 2 * limits.points_per_visit {
      keep_richest(edit stops, limits.points_per_visit)
      least = stops.last()?.finds else 0.0
    }
  }

  if stops.size > limits.points_per_visit { keep_richest(edit stops, limits.points_per_visit) }
  Visit { day, stops }
}

// The earlier stop wins a tie.
fn keep_richest(edit stops: List<Stop>, count: Size) {
  stops.sort_by(stop => -stop.finds)
  stops.truncate(count)
}

// The visit that adds most on a free day, or none if none adds anything. The earlier day wins a
// tie. `likely_day` is only a hint for speed: it's tried first, to rule most of the others out.
fn best_visit(
  taken: [Visit],
  ledger: Ledger,
  forecasts: [Forecast],
  limits: Limits,
  likely_day: Size,
) -> Visit? {
  proved require likely_day >= limits.first_day, not has_visit_on(taken, likely_day)
  claim if result is some(visit) { is_allowed(visit, forecasts, limits) }
  claim if result is some(visit) {
    every other in taken { other.day != visit.day }
  }

  claim if result is some(visit) {
    visit.stops.size > 0 and ledger.gains[visit.stops[0].point][visit.day] > 0.0
  }

  claim if result is some(visit) { visit.finds() > 0.0 }
  claim if result is none and limits.points_per_visit > 0 {
    every day in limits.first_day..ledger.has_bare_point.size {
      if not has_visit_on(taken, day) { ledger.offers_nothing(forecasts, day) }
    }
  }

  var best = best_visit_on(likely_day, ledger.gains, forecasts, limits)
  ceilings = ledger.ceilings(cutoff_to_beat(best, limits), limits)
  var most = best.finds()
  for day in limits.first_day..ceilings.size {
    invariant every stop in best.stops {
      stop.finds > 0.0 and adds_finds(ledger.gains, forecasts, stop.point, best.day)
    }

    invariant identical(most, best.finds())
    invariant if best.stops.is_empty() and limits.points_per_visit > 0 {
      ledger.offers_nothing(forecasts, likely_day) and every past in limits.first_day..day {
        has_visit_on(taken, past) or ledger.offers_nothing(forecasts, past)
      }
    }

    if day == likely_day or most > 0.0 and ceilings[day] * ceiling_padding < most { continue }
    if not ledger.has_bare_point[day] or taken.any(visit => visit.day == day) { continue }
    candidate = best_visit_on(day, ledger.gains, forecasts, limits)
    if candidate.finds() > most or candidate.finds() == most and day < best.day {
      most = candidate.finds()
      best = candidate
    }
  }

  if best.stops.is_empty() { none } else { best }
}

// The visit that adds most in place of the one on `day`, or none if none adds anything. A booked
// visit can only change its points.
fn best_replacement(
  day: Size,
  others: [Visit],
  ledger: Ledger,
  forecasts: [Forecast],
  limits: Limits,
) -> Visit? {
  proved require day >= limits.first_day, not has_visit_on(others, day)
  claim if result is some(visit) and limits.is_booked(day) { visit.day == day }
  claim if result is some(visit) {
    is_allowed(visit, forecasts, limits) and every other in others { other.day != visit.day }
  }

  claim if result is some(visit) {
    visit.stops.size > 0 and ledger.gains[visit.stops[0].point][visit.day] > 0.0
  }

  claim if result is some(visit) { visit.finds() > 0.0 }
  claim if result is none and limits.points_per_visit > 0 { ledger.offers_nothing(forecasts, day) }

  if not limits.is_booked(day) { return best_visit(others, ledger, forecasts, limits, day) }
  visit = best_visit_on(day, ledger.gains, forecasts, limits)
  if visit.stops.is_empty() { none } else { visit }
}

// For each open day, an amount that no visit on it can exceed, since a stop adds at most the cutoff
// and what it has above that. Any cutoff will do, and a day's least stop gives its exact amount.
fn Ledger.ceilings(self, cutoff: F64, limits: Limits) -> List<F64> {
  claim result.size == @has_bare_point.size

  var ceilings = List.filled(@has_bare_point.size, cutoff * F64(limits.points_per_visit))
  for gains in @gains {
    for day in limits.first_day..ceilings.size { ceilings[day] += max(gains[day] - cutoff, 0.0) }
  }

  ceilings
}

// The cutoff for ceilings that rule out the days that can't beat this visit. It affects only speed.
//
// If the visit has room for more stops, that's 0. Otherwise its least stop would give the tightest
// ceilings. But every ceiling is at least the cutoff times the number of stops. If the visit has
// one stop, or equal ones, that would be all that it saves, and no day would be ruled out. So the
// cutoff is a little lower, by more than `ceiling_padding` puts back.
fn cutoff_to_beat(visit: Visit, limits: Limits) -> F64 {
  least = visit.stops.map(stop => stop.finds).min() else 0.0
  if visit.stops.size == limits.points_per_visit { just_under * least } else { 0.0 }
}

// The free day with most to gain at all of its points together.
fn richest_day(taken: [Visit], ledger: Ledger, limits: Limits) -> Size? {
  claim if result is some(day) { day >= limits.first_day and not has_visit_on(taken, day) }
  claim if result is none {
    every day in limits.first_day..ledger.has_bare_point.size { has_visit_on(taken, day) }
  }

  totals = ledger.daily_gains(limits)
  var richest: Size? = none
  for day in limits.first_day..totals.size {
    if richest is some(other) and totals[day] <= totals[other] { continue }
    if not taken.any(visit => visit.day == day) { richest = day }
  }

  richest
}

// For each open day, what there is to gain at all of its points together.
fn Ledger.daily_gains(self, limits: Limits) -> List<F64> {
  claim result.size == @has_bare_point.size

  var totals = List.filled(@has_bare_point.size, 0.0)
  for gains in @gains {
    for day in limits.first_day..totals.size { totals[day] += gains[day] }
  }

  totals
}
