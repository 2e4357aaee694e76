// Works out from the options and the log which days are open to survey, which booked days are still
// ahead, and what's left of the allowance. Refuses the dates that no plan could keep to.
import time { Date }
import ./field_log { FieldLog }
import ./options { Options }
import ./sheet { BadInput }
import ./survey { Limits }
import ./weather { Weather }

pub spec fn is_open(options: Options, date: Date) -> Bool {
  if options.survey_from is some(from) { from.day_number() <= date.day_number() } else { true }
}

// Whether that date is booked, and neither --survey-from nor the log has passed it.
pub spec fn is_booked_ahead(options: Options, date: Date, log: FieldLog, season: Weather) -> Bool {
  options.booked.has(date)
    and is_open(options, date)
    and date.day_number() >= season.first_date().day_number() + log.first_open_day
}

pub spec fn bookings_ahead(options: Options, log: FieldLog, season: Weather) -> Int {
  season.days.count(day => is_booked_ahead(options, day.date, log, season))
}

spec fn is_outside(date: Date, season: Weather) -> Bool {
  date < season.first_date() or date > season.last_date()
}

pub fn limits_of(options: Options, log: FieldLog, season: Weather, point_count: Size) -> Limits {
  claim fails
    == ((options.survey_from is some(date) and date > season.last_date())
      or (any booked in options.booked { is_outside(booked, season) })
      or bookings_ahead(options, log, season) > max(options.visits - log.visit_days.size, 0))

  claim if succeeds {
    result.has_room_for_bookings()
      and result.booked_days.size == bookings_ahead(options, log, season)
      and every day in result.booked_days { day < season.days.size }
  }

  claim if succeeds {
    every at, day in season.days {
      result.is_booked(at) == is_booked_ahead(options, day.date, log, season)
    }
  }

  claim if succeeds {
    result.visits == options.visits and result.visits_made == log.visit_days.size
  }

  claim if succeeds {
    result.points_per_visit == (options.points_per_visit else point_count)
  }

  claim if succeeds {
    every at, day in season.days {
      (at >= result.first_day) == (is_open(options, day.date) and at >= log.first_open_day)
    }
  }

  from = max(options.survey_from else season.first_date(), season.first_date())
  if from > season.last_date() {
    fail BadInput {
      message: "--survey-from is {from}, but the prediction ends on {season.last_date()}",
    }
  }

  first_day = max(time.days_between(season.first_date(), from), log.first_open_day)
  limits = Limits {
    visits: options.visits,
    visits_made: log.visit_days.size,
    points_per_visit: options.points_per_visit else point_count,
    first_day,
    half_life_days: options.half_life,
    booked_days: booked_days(options.booked, season, first_day),
  }

  // Any plan would leave out a booked day or exceed the allowance.
  if limits.booked_days.size > limits.visits_left() {
    dates = listed(limits.booked_days.map(day => season.days[day].date))
    left = limits.visits_left().with_noun("visit", "visits")
    fail BadInput { message: "--booked has {dates} still ahead, but the allowance has {left} left" }
  }

  limits
}

// The booked days from `first_day` on, as positions in the weather. Earlier ones have passed.
fn booked_days(dates: [Date], season: Weather, first_day: Size) -> List<Size> {
  claim fails == any date in dates { is_outside(date, season) }
  claim if succeeds {
    result.all_distinct(day => day) and every day in result { first_day <= day < season.days.size }
  }

  claim if succeeds {
    every at, day in season.days { result.has(at) == (at >= first_day and dates.has(day.date)) }
  }

  claim if succeeds {
    result.size == season.days.count(
      day => dates.has(day.date)
        and day.date.day_number() >= season.first_date().day_number() + first_day
    )
  }

  outside = dates.filter(date => date < season.first_date() or date > season.last_date())
  if not outside.is_empty() {
    fail BadInput {
      message: "--booked has {listed(outside)}, but the predicted days are"
        + " {season.first_date()} to {season.last_date()}",
    }
  }

  var days = List<Size>()
  for at, day in season.days {
    if at >= first_day and dates.has(day.date) { days.push(at) }
  }

  days
}

fn listed(dates: [Date]) -> Text {
  Set.of(dates).keys().sorted().map(date => "{date}").join(", ")
}
