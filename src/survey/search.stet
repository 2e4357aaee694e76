// Searches for a good set of visits. `plan_around_bookings` takes two steps:
// 1. `draft_plan` places the visits one at a time, each where it adds most, and then calls
//    `move_visits`. With bookings it runs twice, and the better draft is kept.
// 2. `use_up_allowance` calls `add_spare_visits` and `move_visits` in turn, while that saves more.
//
// `move_visits` leaves the stops' amounts out of date, so each step follows it with `as_proposal`.
part of survey

// A move has to gain more than rounding usually could, so that two equal days don't swap.
const worth_moving = 1.0001

// The second draft has to save this many times what the first does, so that the first wins a tie.
const worth_redrafting = 1.0001

// The best plan that the search finds around the booked days.
fn plan_around_bookings(forecasts: [Forecast], limits: Limits, survival: Survival) -> List<Visit> {
  proved require cover_the_same_days(forecasts), limits.has_room_for_bookings()
  claim is_proposal(result, forecasts, limits, survival)
  claim uses_the_allowance(result, forecasts, limits, survival)
  claim if walks_nothing(result) { has_nothing_in_reach(forecasts, limits) }

  var planned = draft_plan(forecasts, limits, survival, :booked_first)
  if not limits.booked_days.is_empty() {
    // A booked day can't move, so it may hold on to points that another day should have had.
    other = draft_plan(forecasts, limits, survival, :booked_last)
    if saved_finds(other) > saved_finds(planned) * worth_redrafting { planned = other }
  }

  use_up_allowance(planned, forecasts, limits, survival)
}

// Whether the booked days get their points before the other visits are placed, or afterwards and
// from the latest back.
type BookingOrder = booked_first | booked_last

// A first plan, which may leave a visit unused that has something to pick up.
fn draft_plan(
  forecasts: [Forecast],
  limits: Limits,
  survival: Survival,
  order: BookingOrder,
) -> List<Visit> {
  proved require cover_the_same_days(forecasts), limits.has_room_for_bookings()
  claim is_proposal(result, forecasts, limits, survival)
  claim if walks_nothing(result) { has_nothing_in_reach(forecasts, limits) }

  var visits = limits.booked_days.map(day => Visit { day, stops: [] })
  var ledger = Ledger(visits, forecasts, survival)
  spec untouched = ledger
  match order {
    :booked_first => move_visits(edit visits, edit ledger, forecasts, limits)
    :booked_last => visits.reverse()
  }

  while visits.size < limits.visits_left() {
    invariant ledger.tracks(visits, forecasts) and identical(ledger.survival, survival)
    invariant every day in limits.booked_days { has_visit_on(visits, day) }
    invariant if walks_nothing(visits) {
      identical(ledger, untouched)
        and visits.size == limits.booked_days.size
        and every visit in visits { limits.is_booked(visit.day) }
    }

    likely_day = richest_day(visits, ledger, limits) else break
    visit = best_visit(visits, ledger, forecasts, limits, likely_day) else break
    spec others = ledger
    ledger.mark(visit, true, forecasts)
    proof a_gainful_visit_saves_finds(others, ledger, visit, forecasts)
    visits.push(visit)
  }

  move_visits(edit visits, edit ledger, forecasts, limits)
  prove if walks_nothing(visits) { has_nothing_in_reach(forecasts, limits) }
  proof saving_is_having_a_walk(ledger.walked, visits, forecasts, survival)
  as_proposal(visits, forecasts, limits, survival)
}

// Moving a visit can leave finds for a day that had none. So this adds visits and moves them in
// turn, and always ends by adding.
fn use_up_allowance(
  planned: [Visit],
  forecasts: [Forecast],
  limits: Limits,
  survival: Survival,
) -> List<Visit> {
  proved require cover_the_same_days(forecasts), is_proposal(planned, forecasts, limits, survival)
  claim is_proposal(result, forecasts, limits, survival)
  claim uses_the_allowance(result, forecasts, limits, survival)
  claim if walks_nothing(result) { walks_nothing(planned) }

  if planned.size >= limits.visits_left() { return planned }

  var visits = copy planned, brake = LoopBrake { most_saved_bits: saved_finds(planned).bits() }
  loop {
    decreases brake.most_rounds_left()
    invariant if walks_nothing(visits) { walks_nothing(planned) }

    visits = add_spare_visits(visits, forecasts, limits, survival)
    if not brake.allows_another_round(saved_finds(visits)) { return visits }
    var ledger = Ledger(visits, forecasts, survival)
    proof saving_is_having_a_walk(ledger.walked, visits, forecasts, survival)
    move_visits(edit visits, edit ledger, forecasts, limits)
    proof saving_is_having_a_walk(ledger.walked, visits, forecasts, survival)
    visits = as_proposal(visits, forecasts, limits, survival)
  }
}

// Adds a visit on each free day that has finds lying bare, while the allowance lasts. A walk only
// changes what's lying on later days, so one pass in date order misses none.
fn add_spare_visits(
  planned: [Visit],
  forecasts: [Forecast],
  limits: Limits,
  survival: Survival,
) -> List<Visit> {
  proved require cover_the_same_days(forecasts), is_proposal(planned, forecasts, limits, survival)
  claim is_proposal(result, forecasts, limits, survival)
  claim uses_the_allowance(result, forecasts, limits, survival)
  claim if walks_nothing(result) { walks_nothing(planned) }

  var visits = copy planned, lying = lying_around(planned, forecasts, survival)
  day_count = forecasts.first()?.days.size else 0
  for day in limits.first_day..day_count {
    invariant shows_finds_left(lying, visits, forecasts, survival)
    invariant limits.points_per_visit == 0 or every past in limits.first_day..day {
      has_visit_on(visits, past) or leaves_nothing_for(visits, forecasts, survival, past)
    }

    if visits.size >= limits.visits_left() { break }
    if visits.any(visit => visit.day == day) { continue }

    // This goes by all that's lying there, even what a later walk would have saved, and not by the
    // ledger's gains. A gain can round to 0 while finds are still lying.
    extra = best_visit_on(day, lying, forecasts, limits)
    if extra.stops.is_empty() { continue }
    spec before = visits
    spec visit = extra
    visits.push(extra)
    spec added = visits
    visits = as_proposal(visits, forecasts, limits, survival)
    proof an_added_visit_leaves_the_past(before, visit, added, visits, forecasts, limits, survival)
    lying = lying_around(visits, forecasts, survival)
  }

  visits
}

// The first visits were placed before the later ones were known. So this moves each visit to its
// best day and points, given the others, until none is worth moving. A booked visit keeps its day.
fn move_visits(
  edit visits: List<Visit>,
  edit ledger: Ledger,
  forecasts: [Forecast],
  limits: Limits,
) {
  proved require every visit in visits { is_allowed(visit, forecasts, limits) }
  proved require are_on_separate_days(visits), ledger.tracks(visits, forecasts)
  claim every visit in visits { is_allowed(visit, forecasts, limits) }
  claim are_on_separate_days(visits)
  claim visits.size == old visits.size
  claim ledger.tracks(visits, forecasts) and identical(ledger.survival, old ledger.survival)
  claim keeps_booked_days(old visits, visits, limits)
  claim if walks_nothing(visits) {
    walks_nothing(old visits)
      and identical(ledger, old ledger)
      and ledger.offers_nothing_to(visits, forecasts, limits)
  }

  var has_moved = true, brake = LoopBrake {}
  while has_moved {
    decreases (brake.most_rounds_left(), if has_moved { 1 } else { 0 })
    invariant keeps_booked_days(old visits, visits, limits)
    invariant if walks_nothing(visits) {
      walks_nothing(old visits)
        and identical(ledger, old ledger)
        and (has_moved or ledger.offers_nothing_to(visits, forecasts, limits))
    }

    has_moved = false
    for at in 0..visits.size {
      invariant keeps_booked_days(old visits, visits, limits)
      invariant if walks_nothing(visits) {
        walks_nothing(old visits)
          and identical(ledger, old ledger)
          and ledger.offers_nothing_to(visits[..at], forecasts, limits)
      }

      invariant ledger.tracks(visits, forecasts)
      invariant are_on_separate_days(visits)

      spec walks = ledger.walked
      current = visits.remove(at)
      gains = current.stops.map(stop => ledger.gains[stop.point])
      ledger.mark(current, false, forecasts)
      prove shows_walks(ledger.walked, forecasts, visits)
      prove not has_visit_on(visits, current.day)
      spec others = ledger
      worth = current.stops.sum(stop => ledger.gains[stop.point][current.day])
      prove if current.stops.is_empty() { worth * worth_moving == 0.0 }
      if best_replacement(current.day, visits, ledger, forecasts, limits) is some(best)
          and best.finds() > worth * worth_moving {
        visits.insert(at, best)
        ledger.mark(best, true, forecasts)
        proof a_gainful_visit_saves_finds(others, ledger, best, forecasts)
        has_moved = true
      } else {
        prove if current.stops.is_empty() and limits.points_per_visit > 0 {
          ledger.offers_nothing(forecasts, current.day)
        }

        visits.insert(at, current)
        ledger.put_back(current, gains)
        proof visits_decide_the_walks(walks, ledger.walked, forecasts, visits)
      }
    }

    // Once finds have decayed to the smallest floats, rounding can make any move look like a gain.
    if has_moved and not brake.allows_another_round(ledger.recount_savings(forecasts)) { break }
  }
}

// Stops a loop at the first round that saves no more than an earlier one. There are only so many
// floats, so the loop has to end, however its amounts are rounded.
type LoopBrake { most_saved_bits: u64 = 0 }  // Floats from 0 up are in the order of their bits.

// Takes what the plan saves after a round, and returns whether the loop may go on.
fn LoopBrake.allows_another_round(edit self, saved: F64) -> Bool {
  if saved.bits() <= @most_saved_bits { return false }
  @most_saved_bits = saved.bits()
  true
}
