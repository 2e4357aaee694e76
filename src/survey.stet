// Chooses the days on which to visit the patch, and the points to walk on each.
//
// Finds pile up at a point as its old ice melts, and decay as they lie there. Walking the point
// saves what's lying there. The plan tries to save as much as it can of what the walks in the field
// log have left.
import ./forecast { Forecast }

part survey/limits, survey/ledger, survey/one_visit, survey/terms, proofs/survey

// A move has to gain more than rounding usually could, so that two equal days don't swap.
const worth_moving = 1.0001

pub data Stop { point: Size, finds: F64 }

pub data Visit { day: Size, stops: List<Stop> }

pub fn Visit.finds(self) -> F64 {
  claim if every stop in @stops { stop.finds > 0.0 } { (result > 0.0) == (@stops.size > 0) }
  claim if every stop in @stops { stop.finds > 0.0 } { result >= 0.0 }
  claim if @stops.is_empty() { result == 0.0 }

  @stops.sum(stop => stop.finds)
}

pub fn emerged_finds(forecasts: [Forecast]) -> F64 {
  forecasts.sum(forecast => forecast.days.sum(day => day.finds))
}

// The most that a plan has saved so far. A search that only goes on while it beats this has to end,
// however its amounts are rounded.
type Record { bits: u64 = 0 }  // Floats from 0 up are in the same order as their bits.

// Returns whether that's a new record.
fn Record.raise(edit self, saved: F64) -> Bool {
  if saved.bits() <= @bits { return false }
  @bits = saved.bits()
  true
}

// The first visits were placed before the later ones were known. So this moves each visit to its
// best day and points, given the others, until none is worth moving. A booked visit keeps its day.
fn improve(edit visits: List<Visit>, edit ledger: Ledger, forecasts: [Forecast], limits: Limits) {
  proved require every visit in visits { is_allowed(visit, forecasts, limits) }
  proved require are_on_separate_days(visits), ledger.tracks(visits, forecasts)
  claim every visit in visits { is_allowed(visit, forecasts, limits) }
  claim are_on_separate_days(visits)
  claim visits.size == old visits.size
  claim ledger.tracks(visits, forecasts) and identical(ledger.survival, old ledger.survival)
  claim keeps_booked_days(old visits, visits, limits)
  claim if walks_nothing(visits) {
    walks_nothing(old visits)
      and identical(ledger, old ledger)
      and ledger.offers_nothing_to(visits, forecasts, limits)
  }

  var has_moved = true, record = Record {}
  while has_moved {
    decreases (record.room(), if has_moved { 1 } else { 0 })
    invariant keeps_booked_days(old visits, visits, limits)
    invariant if walks_nothing(visits) {
      walks_nothing(old visits)
        and identical(ledger, old ledger)
        and (has_moved or ledger.offers_nothing_to(visits, forecasts, limits))
    }

    has_moved = false
    for at in 0..visits.size {
      invariant keeps_booked_days(old visits, visits, limits)
      invariant if walks_nothing(visits) {
        walks_nothing(old visits)
          and identical(ledger, old ledger)
          and ledger.offers_nothing_to(visits[..at], forecasts, limits)
      }

      invariant ledger.tracks(visits, forecasts)
      invariant are_on_separate_days(visits)

      spec walks = ledger.walked
      current = visits.remove(at)
      gains = current.stops.map(stop => ledger.gains[stop.point])
      ledger.mark(current, false, forecasts)
      prove shows_walks(ledger.walked, forecasts, visits)
      prove not has_visit_on(visits, current.day)
      spec others = ledger
      worth = current.stops.sum(stop => ledger.gains[stop.point][current.day])
      prove if current.stops.is_empty() { worth * worth_moving == 0.0 }
      if best_visit(visits, ledger, forecasts, limits, current.day) is some(best)
          and best.finds() > worth * worth_moving {
        visits.insert(at, best)
        ledger.mark(best, true, forecasts)
        proof a_gainful_visit_saves_finds(others, ledger, best, forecasts)
        has_moved = true
      } else {
        prove if current.stops.is_empty() and limits.points_per_visit > 0 {
          ledger.offers_nothing(forecasts, current.day)
        }

        visits.insert(at, current)
        ledger.put_back(current, gains)
        proof visits_decide_the_walks(walks, ledger.walked, forecasts, visits)
      }
    }

    // Once finds have decayed to the smallest floats, rounding can make any move look like a gain.
    if has_moved and not record.raise(ledger.saved_finds(forecasts)) { break }
  }
}

// Gives each stop what it saves in the whole plan, drops those that save nothing, and puts the
// richest first.
fn ranked(visit: Visit, lying: [List<F64>]) -> Visit {
  proved require visit.stops.all_distinct(stop => stop.point)
  claim result.day == visit.day and result.stops.size <= visit.stops.size
  claim result.stops.all_distinct(stop => stop.point)
  claim every stop in result.stops {
    any given in visit.stops { given.point == stop.point }
  }

  claim every stop in result.stops { 0.0 < stop.finds <= lying[stop.point][visit.day] }
  claim every given in visit.stops {
    if lying[given.point][visit.day] > 0.0 {
      any stop in result.stops { stop.point == given.point }
    }
  }

  var stops = List<Stop>()
  for stop in visit.stops {
    finds = lying[stop.point][visit.day]
    if finds > 0.0 { stops.push(Stop { point: stop.point, finds }) }
  }

  stops.sort_by(stop => (-stop.finds, stop.point))
  Visit { day: visit.day, stops }
}

// Drops the visits that have nothing to walk, unless they're booked, and puts the rest in date
// order.
fn itinerary(visits: [Visit], limits: Limits) -> List<Visit> {
  proved require are_on_separate_days(visits)
  claim result.size <= visits.size
  claim every at in 1..result.size { result[at - 1].day < result[at].day }
  claim every visit in result { visit.stops.size > 0 or limits.is_booked(visit.day) }
  claim every visit in result {
    any given in visits { identical(given, visit) }
  }

  claim every given in visits {
    if given.stops.size > 0 or limits.is_booked(given.day) {
      any visit in result { identical(given, visit) }
    }
  }

  visits
    .filter(visit => not visit.stops.is_empty() or limits.is_booked(visit.day))
    .sorted_by(visit => visit.day)
}

// The visits as they're proposed: in order, with what each walk saves, and with none that's idle.
fn scored(
  visits: [Visit],
  forecasts: [Forecast],
  limits: Limits,
  survival: Survival,
) -> List<Visit> {
  proved require keeps_limits(visits, forecasts, limits)
  claim is_proposal(result, forecasts, limits, survival)
  claim keeps_what_saves(visits, result, forecasts, survival)

  lying = lying_around(visits, forecasts, survival)
  ranks = visits.map(visit => ranked(visit, lying))
  prove every visit in ranks { is_allowed(visit, forecasts, limits) }
  prove every visit in ranks { counts_only_new_finds(visit, forecasts) }
  prove keeps_what_saves(visits, ranks, forecasts, survival)
  proposal = itinerary(ranks, limits)
  prove every point in 0..forecasts.size {
    every day in 0..forecasts[point].days.size {
      is_planned(proposal, point, day) == is_planned(ranks, point, day)
    }
  }

  proof idle_walks_change_nothing(visits, proposal, forecasts, survival)
  prove keeps_limits(proposal, forecasts, limits)
  proposal
}

// Whether the booked days get their points before the other visits are placed, or afterwards and
// from the latest back.
type Order = booked_first | booked_last

fn search(forecasts: [Forecast], limits: Limits, survival: Survival, order: Order) -> List<Visit> {
  proved require cover_the_same_days(forecasts), limits.has_room_for_bookings()
  claim is_proposal(result, forecasts, limits, survival)
  claim if walks_nothing(result) { has_nothing_in_reach(forecasts, limits) }

  var visits = limits.booked_days.map(day => Visit { day, stops: [] })
  var ledger = Ledger(visits, forecasts, survival)
  spec untouched = ledger
  match order {
    :booked_first => improve(edit visits, edit ledger, forecasts, limits)
    :booked_last => visits.reverse()
  }

  while visits.size < limits.visits_left() {
    invariant ledger.tracks(visits, forecasts) and identical(ledger.survival, survival)
    invariant every day in limits.booked_days { has_visit_on(visits, day) }
    invariant if walks_nothing(visits) {
      identical(ledger, untouched)
        and visits.size == limits.booked_days.size
        and every visit in visits { limits.is_booked(visit.day) }
    }

    likely_day = richest_day(visits, ledger, limits) else break
    visit = best_visit(visits, ledger, forecasts, limits, likely_day) else break
    spec others = ledger
    ledger.mark(visit, true, forecasts)
    proof a_gainful_visit_saves_finds(others, ledger, visit, forecasts)
    visits.push(visit)
  }

  improve(edit visits, edit ledger, forecasts, limits)
  prove if walks_nothing(visits) { has_nothing_in_reach(forecasts, limits) }
  proof saving_is_having_a_walk(ledger.walked, visits, forecasts, survival)
  scored(visits, forecasts, limits, survival)
}

// Adds a visit on each free day that has finds lying bare, while the allowance lasts. A walk only
// changes what's lying on later days, so one pass in date order misses none.
fn with_spare_visits(
  planned: [Visit],
  forecasts: [Forecast],
  limits: Limits,
  survival: Survival,
) -> List<Visit> {
  proved require cover_the_same_days(forecasts), is_proposal(planned, forecasts, limits, survival)
  claim is_proposal(result, forecasts, limits, survival)
  claim uses_the_allowance(result, forecasts, limits, survival)
  claim if walks_nothing(result) { walks_nothing(planned) }

  var visits = copy planned, lying = lying_around(planned, forecasts, survival)
  day_count = forecasts.first()?.days.size else 0
  for day in limits.first_day..day_count {
    invariant shows_finds_left(lying, visits, forecasts, survival)
    invariant limits.points_per_visit == 0 or every past in limits.first_day..day {
      has_visit_on(visits, past) or leaves_nothing_for(visits, forecasts, survival, past)
    }

    if visits.size >= limits.visits_left() { break }
    if visits.any(visit => visit.day == day) { continue }
    extra = best_visit_on(day, lying, forecasts, limits)
    if extra.stops.is_empty() { continue }
    spec before = visits
    spec visit = extra
    visits.push(extra)
    spec added = visits
    visits = scored(visits, forecasts, limits, survival)
    proof an_added_visit_leaves_the_past(before, visit, added, visits, forecasts, limits, survival)
    lying = lying_around(visits, forecasts, survival)
  }

  visits
}

// Moving a visit can leave finds for a day that had none. So this adds visits and moves them in
// turn, and always ends by adding.
fn completed(
  planned: [Visit],
  forecasts: [Forecast],
  limits: Limits,
  survival: Survival,
) -> List<Visit> {
  proved require cover_the_same_days(forecasts), is_proposal(planned, forecasts, limits, survival)
  claim is_proposal(result, forecasts, limits, survival)
  claim uses_the_allowance(result, forecasts, limits, survival)
  claim if walks_nothing(result) { walks_nothing(planned) }

  if planned.size >= limits.visits_left() { return planned }

  var visits = copy planned, record = Record { bits: saved_finds(planned).bits() }
  loop {
    decreases record.room()
    invariant if walks_nothing(visits) { walks_nothing(planned) }

    visits = with_spare_visits(visits, forecasts, limits, survival)
    if not record.raise(saved_finds(visits)) { return visits }
    var ledger = Ledger(visits, forecasts, survival)
    proof saving_is_having_a_walk(ledger.walked, visits, forecasts, survival)
    improve(edit visits, edit ledger, forecasts, limits)
    proof saving_is_having_a_walk(ledger.walked, visits, forecasts, survival)
    visits = scored(visits, forecasts, limits, survival)
  }
}

pub fn saved_finds(visits: [Visit]) -> F64 {
  claim if every visit in visits {
    every stop in visit.stops { stop.finds > 0.0 }
  } {
    result >= 0.0
  }

  visits.sum(visit => visit.finds())
}

// The best plan that the search finds around the booked days.
fn arrange(forecasts: [Forecast], limits: Limits, survival: Survival) -> List<Visit> {
  proved require cover_the_same_days(forecasts), limits.has_room_for_bookings()
  claim is_proposal(result, forecasts, limits, survival)
  claim uses_the_allowance(result, forecasts, limits, survival)
  claim if walks_nothing(result) { has_nothing_in_reach(forecasts, limits) }

  var planned = search(forecasts, limits, survival, :booked_first)
  if not limits.booked_days.is_empty() {
    // A booked day can't move, so it may hold on to points that another day should have had.
    other = search(forecasts, limits, survival, :booked_last)
    if saved_finds(other) > saved_finds(planned) * worth_moving { planned = other }
  }

  completed(planned, forecasts, limits, survival)
}

// Returns the visits in date order.
pub fn plan(forecasts: [Forecast], limits: Limits) -> List<Visit> {
  proved require cover_the_same_days(forecasts), limits.has_room_for_bookings()
  claim every day in limits.booked_days { has_visit_on(result, day) }
  claim result.is_empty() or limits.visits_made + result.size <= limits.visits
  claim every visit in result { is_allowed(visit, forecasts, limits) }
  claim every visit in result { counts_only_new_finds(visit, forecasts) }

  // No day has two visits, and no visit is spent on walking nothing unless it's booked.
  claim every at in 1..result.size { result[at - 1].day < result[at].day }
  claim every visit in result { visit.stops.size > 0 or limits.is_booked(visit.day) }

  // The team is sent out if there's anything to pick up.
  claim if walks_nothing(result) { has_nothing_in_reach(forecasts, limits) }

  // No visit is left unused while finds lie bare on a free day.
  claim uses_the_allowance(result, forecasts, limits, limits.daily_survival())

  survival = limits.daily_survival()
  planned = arrange(forecasts, limits, survival)
  if limits.booked_days.is_empty() { return planned }

  // The team may have booked days from this plan, which a search around them can fall short of.
  unbooked = arrange(forecasts, Limits { ..limits, booked_days: [] }, survival)
  is_an_option = limits.booked_days.all(day => unbooked.any(visit => visit.day == day))
  if is_an_option and saved_finds(unbooked) > saved_finds(planned) { unbooked } else { planned }
}

// Booking days that the plan proposed with no bookings never makes it save less.
pub proof fn booking_proposed_days_loses_nothing(forecasts: [Forecast], limits: Limits) {
  require cover_the_same_days(forecasts), limits.has_room_for_bookings()
  claim if plan(forecasts, Limits { ..limits, booked_days: [] }) returns unbooked
      and plan(forecasts, limits) returns booked {
    if every day in limits.booked_days { has_visit_on(unbooked, day) } {
      saved_finds(booked) >= saved_finds(unbooked)
    }
  }
}
