// Turns the visits that the search has chosen into ones that are fit to be printed.
part of survey

// The visits as they're proposed: in order, with what each walk saves, and with none that's idle.
fn as_proposal(
  visits: [Visit],
  forecasts: [Forecast],
  limits: Limits,
  survival: Survival,
) -> List<Visit> {
  proved require keeps_limits(visits, forecasts, limits)
  claim is_proposal(result, forecasts, limits, survival)
  claim keeps_what_saves(visits, result, forecasts, survival)

  lying = lying_around(visits, forecasts, survival)
  ranks = visits.map(visit => ranked(visit, lying))
  prove every visit in ranks { is_allowed(visit, forecasts, limits) }
  prove every visit in ranks { counts_only_new_finds(visit, forecasts) }
  prove keeps_what_saves(visits, ranks, forecasts, survival)
  proposal = itinerary(ranks, limits)
  prove every point in 0..forecasts.size {
    every day in 0..forecasts[point].days.size {
      is_planned(proposal, point, day) == is_planned(ranks, point, day)
    }
  }

  proof idle_walks_change_nothing(visits, proposal, forecasts, survival)
  prove keeps_limits(proposal, forecasts, limits)
  proposal
}

// Gives each stop what it saves in the whole plan, drops those that save nothing, and puts the
// richest first.
fn ranked(visit: Visit, lying: [List<F64>]) -> Visit {
  proved require visit.stops.all_distinct(stop => stop.point)
  claim result.day == visit.day and result.stops.size <= visit.stops.size
  claim result.stops.all_distinct(stop => stop.point)
  claim every stop in result.stops {
    any given in visit.stops { given.point == stop.point }
  }

  claim every stop in result.stops { 0.0 < stop.finds <= lying[stop.point][visit.day] }
  claim every given in visit.stops {
    if lying[given.point][visit.day] > 0.0 {
      any stop in result.stops { stop.point == given.point }
    }
  }

  var stops = List<Stop>()
  for stop in visit.stops {
    finds = lying[stop.point][visit.day]
    if finds > 0.0 { stops.push(Stop { point: stop.point, finds }) }
  }

  stops.sort_by(stop => (-stop.finds, stop.point))
  Visit { day: visit.day, stops }
}

// Drops the visits that have nothing to walk, unless they're booked, and puts the rest in date
// order.
fn itinerary(visits: [Visit], limits: Limits) -> List<Visit> {
  proved require are_on_separate_days(visits)
  claim result.size <= visits.size
  claim every at in 1..result.size { result[at - 1].day < result[at].day }
  claim every visit in result { visit.stops.size > 0 or limits.is_booked(visit.day) }
  claim every visit in result {
    any given in visits { identical(given, visit) }
  }

  claim every given in visits {
    if given.stops.size > 0 or limits.is_booked(given.day) {
      any visit in result { identical(given, visit) }
    }
  }

  visits
    .filter(visit => not visit.stops.is_empty() or limits.is_booked(visit.day))
    .sorted_by(visit => visit.day)
}
