// Predicts the season at every point, and plans the visits.
import time { Date }
import ./climate { Climate, snowfall }
import ./column { Layer }
import ./field_log { FieldLog }
import ./forecast { Forecast, counts_as_old_ice, is_history_of, is_unthawed }
import ./options { Options }
import ./patch { Point }
import ./survey {
  Limits, Visit, counts_only_new_finds, has_visit_on, is_worth_walking, leaves_nothing_for,
  walks_nothing,
}
import ./team_limits { bookings_ahead, is_booked_ahead, is_open, limits_of }
import ./weather { Weather }

pub data Outlook { limits: Limits, forecasts: List<Forecast>, visits: List<Visit> }

// Whether there's nothing on top but old ice or the ground.
spec fn is_searchable(layers: [Layer], date: Date, min_age: Int) -> Bool {
  if layers.last() is some(top) { counts_as_old_ice(top, date, min_age) } else { true }
}

// These claims put the team's rules in terms of what the team gave us, so that a value can't be
// swapped or dropped on its way to the forecast or the plan.
pub fn outlook_of(options: Options, points: [Point], log: FieldLog, season: Weather) -> Outlook {
  proved require every point in points {
    point.column.is_no_younger_than(season.first_date().day_number())
  }

  claim terminates

  claim if succeeds {
    result.forecasts.size == points.size and every at, predicted in result.forecasts {
      predicted.name == points[at].name
        and is_history_of(predicted.days, points[at], season, options.min_age)
    }
  }

  claim if succeeds {
    result.visits.is_empty() or log.visit_days.size + result.visits.size <= options.visits
  }

  claim if succeeds {
    every visit in result.visits {
      visit.day < season.days.size
        and is_open(options, season.days[visit.day].date)
        and if options.points_per_visit is some(most) { visit.stops.size <= most }
    }
  }

  // Every booked date that's still ahead has a visit, and no other visit counts as booked.
  claim if succeeds {
    every date in options.booked {
      if is_booked_ahead(options, date, log, season) {
        any visit in result.visits { season.days[visit.day].date == date }
      }
    }
  }

  claim if succeeds {
    every visit in result.visits {
      result.limits.is_booked(visit.day)
        == is_booked_ahead(options, season.days[visit.day].date, log, season)
    }
  }

  // The prediction owes nothing to the bookings, or to any other limit on the plan.
  claim if succeeds {
    every at, predicted in result.forecasts {
      assumed = Climate(options.latitude, options.melt_factor)
      identical(
        predicted,
        forecast.run(points[at], log.entries[at], season, assumed, options.min_age),
      )
    }
  }

  // Each point has its own walks and depths, and nothing that was picked up is counted again.
  claim if succeeds {
    every point, predicted in result.forecasts {
      every at, day in predicted.days {
        day.is_true_to(log.entries[point].get(at), season.days[at].date, options.min_age)
      }
    }
  }

  claim if succeeds {
    every visit in result.visits {
      counts_only_new_finds(visit, result.forecasts) and every days in log.entries {
        every logged, _ in days { logged < visit.day }
      }
    }
  }

  // Nobody is sent to snow, whether it fell that day or still lies from an earlier one.
  claim if succeeds {
    every visit in result.visits {
      every stop in visit.stops {
        today = season.days[visit.day]
        days = result.forecasts[stop.point].days
        snowfall(today.reading, points[stop.point].terrain) == 0
          and is_searchable(days[visit.day].morning_layers, today.date, options.min_age)
          and is_searchable(days[visit.day].evening_layers, today.date, options.min_age)
          and every fell in 0..visit.day { not is_unthawed(days, season, fell, visit.day) }
      }
    }
  }

  // Nor is the team kept at home when there's something to pick up.
  claim if succeeds and walks_nothing(result.visits) {
    every point in 0..points.size {
      every at, day in season.days {
        if is_open(options, day.date)
            and at >= log.first_open_day
            and is_worth_walking(result.forecasts, point, at) {
          not options.booked.has(day.date)
            and options.visits <= log.visit_days.size + bookings_ahead(options, log, season)
        }
      }
    }
  }

  // No visit is left unused while finds lie bare on a free day that's open to survey.
  claim if succeeds and log.visit_days.size + result.visits.size < options.visits {
    every at, day in season.days {
      if is_open(options, day.date) and at >= log.first_open_day {
        has_visit_on(result.visits, at)
          or leaves_nothing_for(result.visits, result.forecasts, result.limits.daily_survival(), at)
      }
    }
  }

  limits = limits_of(options, log, season, points.size)
  climate = Climate(options.latitude, options.melt_factor)
  forecasts = List.filled_by(
    points.size,
    at => forecast.run(points[at], log.entries[at], season, climate, options.min_age),
  )
  visits = survey.plan(forecasts, limits)

  // A visit is on a predicted day, since it's either booked or has a point to walk.
  prove every visit in visits {
    if visit.stops.size > 0 {
      survey.is_snow_free(forecasts, visit.stops[0].point, visit.day)
        and visit.day < season.days.size
    }
  }

  prove every visit in visits { visit.day < season.days.size }
  prove every date in options.booked {
    at = date.day_number() - season.first_date().day_number()
    0 <= at < season.days.size and season.days[at].date == date
  }

  Outlook { limits, forecasts, visits }
}
