import ../samples { Sky }

// Tries every free day, and sorts all of its points.
fn plain_best_visit(taken: [Visit], ledger: Ledger, forecasts: [Forecast], reach: Size) -> Visit? {
  var best: Visit? = none
  for day in 0..forecasts[0].days.size {
    if taken.any(visit => visit.day == day) { continue }
    var stops = walk_everywhere(day, forecasts).stops
      .map(stop => Stop { ..stop, finds: ledger.gains[stop.point][day] })
      .filter(stop => stop.finds > 0.0)
    if stops.size > reach {
      stops = stops.sorted_by(stop => -stop.finds).first_items(reach)
    }

    if stops.sum(stop => stop.finds) > (best?.finds() else 0.0) { best = Visit { day, stops } }
  }

  best
}

test "the best visit is the one that a full search finds, whichever day is tried first" (
  skies: [Sky; 8],
  cores: [Core; 9],
  reach: Few?,
  is_lasting: Bool,
) {
  forecasts = patch_of(cores, skies)
  limits = Limits { ..one_visit, points_per_visit: reach else cores.size }
  var taken = List<Visit>()
  loop {
    ledger = Ledger(taken, forecasts, if is_lasting { 0.99998 } else { 0.7 })
    expected = plain_best_visit(taken, ledger, forecasts, limits.points_per_visit)
    for day in 0..skies.size {
      if taken.any(visit => visit.day == day) { continue }
      expect best_visit(taken, ledger, forecasts, limits, day) == expected
    }

    taken.push(expected else break)
  }
}

test "a booked day binds its replacement, but is no more than a hint to the best visit" {
  forecasts = bare_ice([:thaw, :heatwave])
  ledger = Ledger([], forecasts, 0.7)
  booked = Limits { ..one_visit, booked_days: [0] }
  expect best_replacement(0, [], ledger, forecasts, booked)?.day == 0
  expect best_replacement(0, [], ledger, forecasts, one_visit)?.day == 1
  expect best_visit([], ledger, forecasts, booked, likely_day: 0)?.day == 1
}
