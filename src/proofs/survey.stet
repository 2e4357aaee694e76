// The survey's lemmas. Their terms are in survey/terms.stet.
//
// They show why a plan isn't empty when there's something to pick up. The last visit to be placed
// had finds lying at its first stop, and no later step can take them from it.
//
// And why it uses the allowance. An added visit changes nothing on earlier days, and dropping the
// walks that it leaves idle changes nothing at all.
part of survey

proof fn only_earlier_walks_matter(
  forecast: Forecast,
  one: [Bool],
  other: [Bool],
  survival: Survival,
  day: Int,
) {
  require every past in 0..day { one.get(past) == other.get(past) }
  claim identical(lying_on(forecast, one, survival, day), lying_on(forecast, other, survival, day))
}

proof fn a_gainful_visit_saves_finds(
  before: Ledger,
  after: Ledger,
  visit: Visit,
  forecasts: [Forecast],
) {
  require before.has_true_gains(forecasts), identical(after.survival, before.survival)
  require is_marked(before.walked, after.walked, visit.day, visit.stops, true)
  require visit.stops.size > 0, adds_finds(before.gains, forecasts, visit.stops[0].point, visit.day)
  require visit.day < before.walked[visit.stops[0].point].size
  claim saves_finds(after.walked, forecasts, after.survival)

  point = visit.stops[0].point
  only_earlier_walks_matter(
    forecasts[point],
    before.walked[point],
    after.walked[point],
    before.survival,
    visit.day,
  )
}

proof fn visits_decide_the_walks(
  one: [List<Bool>],
  other: [List<Bool>],
  forecasts: [Forecast],
  visits: [Visit],
) {
  require shows_walks(one, forecasts, visits), shows_walks(other, forecasts, visits)
  claim one == other
}

proof fn saving_is_having_a_walk(
  walked: [List<Bool>],
  visits: [Visit],
  forecasts: [Forecast],
  survival: Survival,
) {
  require shows_walks(walked, forecasts, visits)
  claim saves_finds(walked, forecasts, survival) == any point, forecast in forecasts {
    any day in 0..forecast.days.size {
      is_planned(visits, point, day) and finds_left(visits, forecasts, survival, point, day) > 0.0
    }
  }

  prove every point, row in walked { row == walks_at(visits, point, forecasts[point].days.size) }
}

proof fn idle_walks_take_nothing(
  forecast: Forecast,
  before: [Bool],
  after: [Bool],
  survival: Survival,
  day: Int,
) {
  require before.size == after.size,
    every at, is_walked in after {
      is_walked == (before[at] and lying_on(forecast, before, survival, at) > 0.0)
    }

  claim lying_on(forecast, after, survival, day) == lying_on(forecast, before, survival, day)

  if day > 0 {
    idle_walks_take_nothing(forecast, before, after, survival, day - 1)
  }
}

proof fn idle_walks_change_nothing(
  before: [Visit],
  after: [Visit],
  forecasts: [Forecast],
  survival: Survival,
) {
  require keeps_what_saves(before, after, forecasts, survival)
  claim every point, forecast in forecasts {
    every day in 0..forecast.days.size {
      finds_left(after, forecasts, survival, point, day)
        == finds_left(before, forecasts, survival, point, day)
    }
  } by {
    idle_walks_take_nothing(
      forecast,
      walks_at(before, point, forecast.days.size),
      walks_at(after, point, forecast.days.size),
      survival,
      day,
    )
  }
}

proof fn an_added_visit_leaves_the_past(
  before: [Visit],
  extra: Visit,
  added: [Visit],
  after: [Visit],
  forecasts: [Forecast],
  limits: Limits,
  survival: Survival,
) {
  require is_proposal(before, forecasts, limits, survival)
  require is_proposal(after, forecasts, limits, survival)
  require identical(added, before + [extra]), keeps_what_saves(added, after, forecasts, survival)
  require is_allowed(extra, forecasts, limits), extra.stops.size > 0
  require finds_left(before, forecasts, survival, extra.stops[0].point, extra.day) > 0.0
  claim has_visit_on(after, extra.day) and not walks_nothing(after)
  claim every past in 0..extra.day {
    (if has_visit_on(before, past) { has_visit_on(after, past) })
      and if leaves_nothing_for(before, forecasts, survival, past) {
        leaves_nothing_for(after, forecasts, survival, past)
      }
  }

  prove every point, forecast in forecasts {
    every day in 0..extra.day + 1 {
      finds_left(added, forecasts, survival, point, day)
        == finds_left(before, forecasts, survival, point, day)
    }
  } by {
    only_earlier_walks_matter(
      forecast,
      walks_at(added, point, forecast.days.size),
      walks_at(before, point, forecast.days.size),
      survival,
      day,
    )
  }

  idle_walks_change_nothing(added, after, forecasts, survival)
  prove every visit in before {
    if visit.day < extra.day and visit.stops.size > 0 {
      is_planned(added, visit.stops[0].point, visit.day)
        and is_planned(after, visit.stops[0].point, visit.day)
    }
  }
}
