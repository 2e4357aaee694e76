// Works out what's lying at each point, and what another walk would add to a plan.
part of survey

// For each point, whether it's walked on each day.
pub fn walked_days(forecasts: [Forecast], visits: [Visit]) -> List<List<Bool>> {
  claim shows_walks(result, forecasts, visits)

  var walked = forecasts.map(forecast => List.filled(forecast.days.size, false))
  for done, visit in visits {
    for at, stop in visit.stops {
      invariant every point, row in walked {
        row.size == forecasts[point].days.size and every day, is_walked in row {
          is_walked
            == (is_planned(visits[..done], point, day)
              or day == visit.day and any i in 0..at { visit.stops[i].point == point })
        }
      }

      walked[stop.point][visit.day] = true
    }
  }

  walked
}

// The finds that are lying at a point on each day, before it's walked.
fn lying_finds(forecast: Forecast, is_walked: [Bool], survival: Survival) -> List<F64> {
  claim result.size == forecast.days.size
  claim every day, finds in result {
    identical(finds, lying_on(forecast, is_walked, survival, day))
  }

  var lying = List.filled(forecast.days.size, 0.0), pile = 0.0
  for at, day in forecast.days {
    invariant identical(pile, left_for(forecast, is_walked, survival, at))
    invariant every past in 0..at {
      identical(lying[past], lying_on(forecast, is_walked, survival, past))
    }

    pile = pile * survival + day.finds
    lying[at] = pile
    if is_walked[at] or day.was_cleared() { pile = 0.0 }
  }

  lying
}

// What's lying at each point on each day, after the earlier of those visits.
fn lying_around(visits: [Visit], forecasts: [Forecast], survival: Survival) -> List<List<F64>> {
  claim shows_finds_left(result, visits, forecasts, survival)

  walked = walked_days(forecasts, visits)
  prove every point, row in walked { row == walks_at(visits, point, forecasts[point].days.size) }
  List.filled_by(forecasts.size, point => lying_finds(forecasts[point], walked[point], survival))
}

// What one more walk would add on each day: what's lying there, less what the next walk would have
// saved of it anyway. It adds nothing under a cover.
fn gains_at(forecast: Forecast, is_walked: [Bool], survival: Survival) -> List<F64> {
  claim are_gains(result, forecast, is_walked, survival)
  claim if every walk in is_walked { not walk } {
    every day, gain in result {
      if forecast.days[day].is_bare() and forecast.days[day].finds > 0.0 { gain > 0.0 }
    }
  }

  var gains = lying_finds(forecast, is_walked, survival), saved_later = 0.0
  for at in reverse 0..gains.size {
    invariant 0.0 <= saved_later <= 1.0 and gains.size == forecast.days.size
    invariant every day in 0..at {
      identical(gains[day], lying_on(forecast, is_walked, survival, day))
    }

    invariant every day in at..gains.size {
      if gains[day] > 0.0 { lying_on(forecast, is_walked, survival, day) > 0.0 }
    }

    invariant if every walk in is_walked { not walk } {
      saved_later == 0.0 and every day in at..gains.size {
        if forecast.days[day].is_bare() and forecast.days[day].finds > 0.0 { gains[day] > 0.0 }
      }
    }

    saved_later = if is_walked[at] { 1.0 } else { saved_later * survival }
    gains[at] = if forecast.days[at].is_bare() { gains[at] * (1.0 - saved_later) } else { 0.0 }
  }

  gains
}

// The walks planned so far, and what another would add, by point and then by day. A visit changes
// only its own points' rows, so the rest are kept.
type Ledger {
  walked: List<List<Bool>>,
  gains: List<List<F64>>,
  survival: Survival,
  has_bare_point: List<Bool>,  // By day. It saves searching the winters.
}

fn Ledger.new(visits: [Visit], forecasts: [Forecast], survival: Survival) -> Ledger {
  proved require cover_the_same_days(forecasts)
  claim shows_walks(result.walked, forecasts, visits) and result.has_true_gains(forecasts)
  claim identical(result.survival, survival)
  claim every point, forecast in forecasts {
    every day in 0..forecast.days.size {
      if walks_nothing(visits) and is_worth_walking(forecasts, point, day) {
        day < result.has_bare_point.size
          and result.has_bare_point[day]
          and result.gains[point][day] > 0.0
      }
    }
  }

  walked = walked_days(forecasts, visits)
  gains =
    List.filled_by(forecasts.size, point => gains_at(forecasts[point], walked[point], survival))
  day_count = forecasts.first()?.days.size else 0
  has_bare_point =
    List.filled_by(day_count, day => forecasts.any(forecast => forecast.days[day].is_bare()))
  Ledger { walked, gains, survival, has_bare_point }
}

fn Ledger.mark(edit self, visit: Visit, is_walked: Bool, forecasts: [Forecast]) {
  proved require @has_true_gains(forecasts)
  claim @has_true_gains(forecasts) and identical(@survival, old @survival)
  claim is_marked(old @walked, @walked, visit.day, visit.stops, is_walked)
  claim if visit.stops.is_empty() { identical(self, old self) }

  for stop in visit.stops {
    @walked[stop.point][visit.day] = is_walked
    @gains[stop.point] = gains_at(forecasts[stop.point], @walked[stop.point], @survival)
  }
}

// Undoes the unmarking of a visit, given the gains that its stops had. That's quicker than `mark`.
fn Ledger.put_back(edit self, visit: Visit, gains: [List<F64>]) {
  proved require visit.stops.all_distinct(stop => stop.point)
  claim identical(@survival, old @survival) and @gains.size == old @gains.size
  claim is_marked(old @walked, @walked, visit.day, visit.stops, true)
  claim every at, stop in visit.stops { identical(@gains[stop.point], gains[at]) }
  claim every point, row in @gains {
    identical(row, (old @gains)[point]) or any stop in visit.stops { stop.point == point }
  }

  claim if visit.stops.is_empty() { identical(self, old self) }

  for at, stop in visit.stops {
    @walked[stop.point][visit.day] = true
    @gains[stop.point] = gains[at]
  }
}

// What all the planned walks save between them, worked out afresh from the forecasts. While visits
// are being moved, their stops' amounts are out of date, so `saved_finds` won't do.
fn Ledger.recount_savings(self, forecasts: [Forecast]) -> F64 {
  var saved = 0.0
  for point, is_walked in @walked {
    if not is_walked.has(true) { continue }
    for day, finds in lying_finds(forecasts[point], is_walked, @survival) {
      if is_walked[day] { saved += finds }
    }
  }

  saved
}
