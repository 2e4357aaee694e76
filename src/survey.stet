// Chooses the days on which to visit the patch, and the points to walk on each.
//
// Finds pile up at a point as its old ice melts, and decay as they lie there. Walking the point
// saves what's lying there. The plan tries to save as much as it can of what the walks in the field
// log have left.
//
// `plan` is the way in. The rest is in survey/, where each file calls only those listed after it:
// - search.stet places and moves the visits. Its first comment gives the order of the steps.
// - one_visit.stet chooses one visit's day and points, given the others.
// - proposal.stet makes the chosen visits fit to be printed.
// - ledger.stet works out what's lying at each point, and what another walk would add.
// - limits.stet has what a plan has to keep to.
//
// Every `spec fn` is in survey/terms.stet, and every lemma is in proofs/survey.stet.
import ./forecast { Forecast }

part survey/search, survey/one_visit, survey/proposal, survey/ledger, survey/limits
part survey/terms, proofs/survey

pub data Stop { point: Size, finds: F64 }

pub data Visit { day: Size, stops: List<Stop> }

pub fn Visit.finds(self) -> F64 {
  claim if every stop in @stops { stop.finds > 0.0 } { (result > 0.0) == (@stops.size > 0) }
  claim if every stop in @stops { stop.finds > 0.0 } { result >= 0.0 }
  claim if @stops.is_empty() { result == 0.0 }

  @stops.sum(stop => stop.finds)
}

// What a plan saves, by the amounts that its stops give.
pub fn saved_finds(visits: [Visit]) -> F64 {
  claim if every visit in visits {
    every stop in visit.stops { stop.finds > 0.0 }
  } {
    result >= 0.0
  }

  visits.sum(visit => visit.finds())
}

pub fn emerged_finds(forecasts: [Forecast]) -> F64 {
  forecasts.sum(forecast => forecast.days.sum(day => day.finds))
}

// Returns the visits in date order.
pub fn plan(forecasts: [Forecast], limits: Limits) -> List<Visit> {
  proved require cover_the_same_days(forecasts), limits.has_room_for_bookings()
  claim every day in limits.booked_days { has_visit_on(result, day) }
  claim result.is_empty() or limits.visits_made + result.size <= limits.visits
  claim every visit in result { is_allowed(visit, forecasts, limits) }
  claim every visit in result { counts_only_new_finds(visit, forecasts) }

  // No day has two visits, and no visit is spent on walking nothing unless it's booked.
  claim every at in 1..result.size { result[at - 1].day < result[at].day }
  claim every visit in result { visit.stops.size > 0 or limits.is_booked(visit.day) }

  // The team is sent out if there's anything to pick up.
  claim if walks_nothing(result) { has_nothing_in_reach(forecasts, limits) }

  // No visit is left unused while finds lie bare on a free day.
  claim uses_the_allowance(result, forecasts, limits, limits.daily_survival())

  survival = limits.daily_survival()
  planned = plan_around_bookings(forecasts, limits, survival)
  if limits.booked_days.is_empty() { return planned }

  // The team may have booked days from this plan, which a search around them can fall short of.
  unbooked = plan_around_bookings(forecasts, Limits { ..limits, booked_days: [] }, survival)
  is_an_option = limits.booked_days.all(day => unbooked.any(visit => visit.day == day))
  if is_an_option and saved_finds(unbooked) > saved_finds(planned) { unbooked } else { planned }
}

// Booking days that the plan proposed with no bookings never makes it save less.
pub proof fn booking_proposed_days_loses_nothing(forecasts: [Forecast], limits: Limits) {
  require cover_the_same_days(forecasts), limits.has_room_for_bookings()
  claim if plan(forecasts, Limits { ..limits, booked_days: [] }) returns unbooked
      and plan(forecasts, limits) returns booked {
    if every day in limits.booked_days { has_visit_on(unbooked, day) } {
      saved_finds(booked) >= saved_finds(unbooked)
    }
  }
}
