// The command line. The comments on `Options` and its fields are the text of --help.
import cli
import time { Date }
import ./weather { is_in_order }

const largest_size = 1 << 56

// A Size that's at least 1. If it were declared as a Size, --help would also say "at least 0".
type PointCount = Int where 1 <= it <= largest_size

type Years = Int where it >= 1, "has to be at least 1"
type HalfLife = F64 where 0.1 <= it <= 36_500.0, "has to be from 0.1 to 36500"
type Latitude = F64 where -90.0 <= it <= 90.0, "has to be from -90 to 90"
type Factor = F64 where 0.0 < it <= 100.0, "has to be above 0 and at most 100"

// Predicts when old ice lies bare on an ice patch, and proposes survey days.
pub data Options {
  points: cli.File,  // CSV of point, slope_deg, shade, drift and perhaps aspect_deg
  layers: cli.File,  // CSV of point, kind, formed, thickness_cm and perhaps density_kg_m3
  weather: cli.File,  // CSV of date, temp_c, precip_mm and sunshine_h
  visits: Size,  // the most days that the team can spend on the patch, in the whole season
  log: cli.File?,  // CSV of date, point, walked and perhaps cover_cm, from the trips so far
  booked: List<Date>,  // a day that has to be one of the visits, unless it has passed
  points_per_visit: PointCount?,  // the most points that it can walk in a day, if not all
  survey_from: Date?,  // propose no day before this one
  half_life: HalfLife = 14.0,  // half of the exposed objects are lost in this time
  start: Date?,  // the day when the layers were measured, if it isn't the weather's first
  end: Date?,  // the last day to predict, if it isn't the weather's last
  min_age: Years = 10,  // ice counts as old from this age
  latitude: Latitude = 61.6,  // in degrees north
  melt_factor: Factor = 1.0,  // scale all melting, to match measurements
  csv: Bool,  // print a row for each point and day, in place of the report
} where is_in_order(start, end), "--end is before --start"

Options is cli.Cli {
  points as "POINTS",
  layers as "LAYERS",
  weather as "WEATHER",
  log as "--log FILE",
  booked as "--booked DATE",
  survey_from as "--survey-from DATE",
  half_life as "--half-life DAYS",
  start as "--start DATE",
  end as "--end DATE",
  min_age as "--min-age YEARS",
  latitude as "--latitude DEGREES"
}
