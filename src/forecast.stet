// Runs a point's layers through the weather, and records what lies on top each day.
import time { Date }
import ./climate { Climate, snowfall }
import ./column {
  Column, Grams, Heat, Layer, Nanometres, is_packed_from, is_trimmed_or_topped, total_grams,
  total_nanometres,
}
import ./dating { Formed }
import ./field_log { CoverCm, Entry }
import ./patch { Point }
import ./weather { Weather }

part history, proofs/forecast

pub table Surface | label: Str  | is_cover: Bool {
  snow            | "snow"      | true
  firn            | "firn"      | true
  young_ice       | "young ice" | true
  old_ice         | "old ice"   | false
  ground          | "ground"    | false
}

// One day at one point. Snow falls before the morning. Melt, and then any correction to a measured
// depth, come before the evening.
pub type PointDay {
  pub readonly snowfall: Grams,
  pub readonly morning: Surface,
  pub readonly predicted: Surface,  // The evening before any correction.
  pub readonly evening: Surface,
  // What lies on the old ice in the evening, or on the ground if there's none.
  pub readonly cover_cm: F64,
  // A score for the objects that came out of the ice. It only serves to compare points and days.
  pub readonly finds: F64,
  pub readonly was_walked: Bool = false,  // According to the field log.
  // The layers themselves, from the bottom up. Only claims read them, so they take no memory.
  pub readonly morning_layers: ProofOnly<List<Layer>>,
  pub readonly predicted_layers: ProofOnly<List<Layer>>,
  pub readonly evening_layers: ProofOnly<List<Layer>>,
}
  claim if @snowfall > 0 { @morning is :snow }
  claim @finds >= 0.0

// Whether old ice, or the ground that it has left, can be searched all day.
pub fn PointDay.is_bare(self) -> Bool { not @morning.is_cover and not @evening.is_cover }

// Whether the team has picked up all that lay there. A walk over a cover picks up nothing.
pub fn PointDay.was_cleared(self) -> Bool { @was_walked and not @evening.is_cover }

// Ice came to the surface that's older than any before it at that point.
pub data Exposure { date: Date, formed: Formed }

// `days` has an entry for each day of the weather.
pub data Forecast {
  name: Text,
  days: List<PointDay>,
  exposures: List<Exposure>,
  has_old_ice_left: Bool,
  predicted_cm: Map<Int, F64>,  // On each day in the field log, the cover before any correction.
}

// The oldest ice that has come to the surface by the end of that day.
pub fn Forecast.oldest_exposed(self, date: Date) -> Formed? {
  @exposures.last_where(exposure => exposure.date <= date)?.formed
}

// Objects from earlier thaws lie on old ice when it first appears: as many as in this much of it.
const first_exposure_cm = 10.0

fn is_old_ice(layer: Layer, date: Date, min_age: Int) -> Bool {
  layer.kind() is :ice and layer.formed.age_on(date) >= min_age
}

fn surface_of(top: Layer?, date: Date, min_age: Int) -> Surface {
  // Neither snow nor firn is ever taken for something to search, however old it is.
  claim if top is some(cover) and cover.density < 830_000 { result is :snow | :firn }
  claim (result is :ground) == (top is none)

  layer = top else return :ground
  match layer.kind() {
    :snow => :snow
    :firn => :firn
    :ice => if is_old_ice(layer, date, min_age) { :old_ice } else { :young_ice }
  }
}

fn cover_cm(layers: [Layer], date: Date, min_age: Int) -> F64 {
  var depth = 0.0
  for layer in reverse layers {
    if is_old_ice(layer, date, min_age) { break }
    depth += layer.thickness_cm()
  }

  depth
}

// Older ice is rarer, so ice that's four times as old counts double.
fn rarity(formed: Formed, date: Date) -> F64 {
  claim if formed.age_on(date) >= 1 { 0.9 <= result <= 2000.0 }

  F64(formed.age_on(date)).sqrt()
}

fn finds_in(melted: Layer, date: Date) -> F64 {
  claim if melted.formed.age_on(date) >= 1 { result > 0.0 }

  melted.thickness_cm() * rarity(melted.formed, date)
}

data Turnover {
  morning_top: Layer?,
  morning_layers: ProofOnly<List<Layer>>,
  melted: List<Layer>,
  runoff: Grams,
}

fn pass_day(edit column: Column, date: Date, snow: Grams, heat: Heat) -> Turnover {
  proved require column.is_no_younger_than(date.day_number())
  claim column.is_no_younger_than(date.day_number())
  claim if snow > 0 { result.morning_top is some(top) and top.kind() is :snow }
  claim result.morning_top == result.morning_layers.last()
  claim if heat.warmth == 0 and heat.sunlight == 0 { column.layers == result.morning_layers }

  // Between them, these say that a layer that's still covered has kept its place and lost nothing.
  claim is_morning_after(old column.layers, result.morning_layers, snow, date)
  claim is_evening_after(result.morning_layers, column.layers)

  // Only what was uncovered has melted, and no old ice has gone without being counted as melted.
  claim every part in result.melted {
    any layer in uncovered(result.morning_layers, column.layers) {
      layer.formed == part.formed and layer.density == part.density
    }
  }

  claim every at in column.layers.size..result.morning_layers.size {
    result.melted.has(result.morning_layers[at])
  }

  claim if column.layers != result.morning_layers {
    result.morning_top is some(top)
      and result.melted.first() is some(part)
      and part.formed == top.formed
      and part.density == top.density
  }

  claim total_grams(column.layers) == total_grams(old column.layers) + snow - result.runoff

  column.pack()
  column.add_snow(Formed.on(date), snow)
  morning_top: Layer? = column.layers.last()
  spec morning_layers = column.layers
  melted = column.melt(heat)
  runoff = column.refreeze(melted.sum(layer => layer.grams))
  Turnover { morning_top, morning_layers: proof_only(morning_layers), melted, runoff }
}

// Records the layer if it's older than any old ice so far, and returns the finds that lay on it.
fn note_exposure(edit exposures: List<Exposure>, layer: Layer, date: Date) -> F64 {
  proved require layer.formed.age_on(date) >= 1
  proved require get_older(exposures), end_by(exposures, date.day_number())
  claim get_older(exposures) and end_by(exposures, date.day_number())
  claim exposures == old exposures
    or exposures == old exposures + [Exposure { date, formed: layer.formed }]
  claim is_listed(exposures, layer.formed, date)
  claim result >= 0.0

  if exposures.last() is some(oldest) and oldest.formed.day <= layer.formed.day { return 0.0 }
  exposures.push(Exposure { date, formed: layer.formed })
  if exposures.size == 1 { first_exposure_cm * rarity(layer.formed, date) } else { 0.0 }
}

// Returns the day's finds, and records any ice that's older than all before it.
fn note_finds(
  edit exposures: List<Exposure>,
  melted: [Layer],
  evening_top: Layer?,
  date: Date,
  min_age: Int,
) -> F64 {
  proved require min_age >= 1
  proved require get_older(exposures), end_by(exposures, date.day_number())
  claim get_older(exposures) and end_by(exposures, date.day_number())
  claim (old exposures).is_prefix_of(exposures)
  claim every at in old exposures.size..exposures.size {
    exposures[at].date == date
      and (has_old_ice(melted, exposures[at].formed, date, min_age)
        or evening_top is some(top)
          and top.formed == exposures[at].formed
          and counts_as_old_ice(top, date, min_age))
  }

  claim every layer in melted {
    if counts_as_old_ice(layer, date, min_age) {
      result > 0.0 and is_listed(exposures, layer.formed, date)
    }
  }

  claim if evening_top is some(top) and counts_as_old_ice(top, date, min_age) {
    is_listed(exposures, top.formed, date)
  } else {
    result == 0.0 or any layer in melted { counts_as_old_ice(layer, date, min_age) }
  }

  claim result >= 0.0

  var finds = 0.0
  for done, layer in melted {
    invariant finds >= 0.0

    invariant every at in 0..done {
      if counts_as_old_ice(melted[at], date, min_age) {
        finds > 0.0 and is_listed(exposures, melted[at].formed, date)
      }
    }

    if not is_old_ice(layer, date, min_age) { continue }
    finds += note_exposure(edit exposures, layer, date)
    finds += finds_in(layer, date)
  }

  if evening_top is some(top) and is_old_ice(top, date, min_age) {
    finds += note_exposure(edit exposures, top, date)
  }

  finds
}

fn record_day(
  edit column: Column,
  edit exposures: List<Exposure>,
  date: Date,
  snow: Grams,
  heat: Heat,
  min_age: Int,
) -> PointDay {
  proved require min_age >= 1
  proved require get_older(exposures), end_by(exposures, date.day_number())
  proved require column.is_no_younger_than(date.day_number())
  claim column.is_no_younger_than(date.day_number())
  claim result.snowfall == snow and result.evening_layers == column.layers
  claim result.follows(old column.layers, date, min_age)
  claim result.predicted_layers == result.evening_layers and not result.was_walked
  claim total_grams(result.evening_layers) <= total_grams(old column.layers) + snow
  claim if heat.warmth == 0 and heat.sunlight == 0 {
    result.evening_layers == result.morning_layers
  }

  claim get_older(exposures) and end_by(exposures, date.day_number())
  claim (old exposures).is_prefix_of(exposures)
  claim every at in old exposures.size..exposures.size {
    exposures[at].date == date
      and has_old_ice(result.uncovered_layers(), exposures[at].formed, date, min_age)
  }

  claim result.is_accounted_for(exposures, date, min_age)
  claim if result.morning is :old_ice and result.evening_layers != result.morning_layers {
    result.finds > 0.0
  }

  turnover = pass_day(edit column, date, snow, heat)
  evening_top: Layer? = column.layers.last()
  evening = surface_of(evening_top, date, min_age)
  PointDay {
    snowfall: snow,
    morning: surface_of(turnover.morning_top, date, min_age),
    predicted: evening,
    evening,
    cover_cm: cover_cm(column.layers, date, min_age),
    finds: note_finds(edit exposures, turnover.melted, evening_top, date, min_age),
    morning_layers: turnover.morning_layers,
    predicted_layers: proof_only(column.layers),
    evening_layers: proof_only(column.layers),
  }
}

// Only 0 means no cover, so no other depth is rounded to it.
fn nanometres_in(depth_cm: CoverCm) -> Nanometres {
  claim (result == 0) == (depth_cm == 0.0)
  claim (F64(result) - depth_cm * 1e7).abs() <= 1.001

  nearest = (depth_cm * 1e7).round().to_int(low: 0) else panic("a cover is at most 100 m deep")
  if depth_cm > 0.0 { max(nearest, 1) } else { 0 }
}

// Gives the evening the cover that was measured. What the day has melted and exposed stands.
fn PointDay.correct(
  edit self,
  edit column: Column,
  edit exposures: List<Exposure>,
  measured_cm: CoverCm,
  date: Date,
  min_age: Int,
) {
  proved require min_age >= 1
  proved require get_older(exposures), end_by(exposures, date.day_number())
  proved require column.is_no_younger_than(date.day_number())
  proved require @predicted_layers == column.layers, @is_accounted_for(exposures, date, min_age)
  proved require @evening_layers == column.layers
  claim column.is_no_younger_than(date.day_number()) and @evening_layers == column.layers
  claim @is_corrected_to(measured_cm, date, min_age)
  claim is_on_top(@evening, @evening_layers, date, min_age)
  claim identical(self, PointDay {
    ..old self,
    evening: @evening,
    cover_cm: @cover_cm,
    finds: @finds,
    evening_layers: @evening_layers,
  })

  // No exposure or finds are undone, and there are only more if old ice is left on top.
  claim @finds >= old @finds and (old exposures).is_prefix_of(exposures)
  claim get_older(exposures) and end_by(exposures, date.day_number())
  claim every at in old exposures.size..exposures.size {
    exposures[at].date == date
      and has_old_ice(@uncovered_layers(), exposures[at].formed, date, min_age)
  }

  claim @is_accounted_for(exposures, date, min_age)

  top_old_ice = column.layers.find_last_where(layer => is_old_ice(layer, date, min_age))
  base = if top_old_ice is some(at) { at + 1 } else { 0 }
  column.set_depth(base, nanometres_in(measured_cm), Formed.on(date))

  top: Layer? = column.layers.last()
  @evening = surface_of(top, date, min_age)
  @cover_cm = cover_cm(column.layers, date, min_age)
  @finds += note_finds(edit exposures, [], top, date, min_age)
  @evening_layers = proof_only(column.layers)
}

// `logged` has the point's entries in the field log, by day. Ice is old once it's `min_age` years
// old.
pub fn run(
  point: Point,
  logged: Map<Int, Entry>,
  weather: Weather,
  climate: Climate,
  min_age: Int,
) -> Forecast {
  proved require point.column.is_no_younger_than(weather.first_date().day_number())
  proved require min_age >= 1
  claim result.name == point.name and result.days.size == weather.days.size
  claim every at, day in result.days {
    day.snowfall == snowfall(weather.days[at].reading, point.terrain)
  }

  claim is_history_of(result.days, point, weather, min_age)

  claim every at, day in result.days {
    day.is_true_to(logged.get(at), weather.days[at].date, min_age)
  }

  // Apart from a correction, the point gains no more than falls on it, and loses nothing in a
  // frost.
  claim every at, day in result.days {
    total_grams(day.predicted_layers)
      <= total_grams(layers_before(point, result.days, at)) + day.snowfall
  }

  claim every at, day in result.days {
    if weather.days[at].reading.temp_c <= 0.0 { day.predicted_layers == day.morning_layers }
  }

  // Snow from an earlier day still covers the point, until it's thawed or measured away.
  claim every at, day in result.days {
    every fell in 0..at + 1 {
      if is_unthawed(result.days, weather, fell, at) { day.morning is :snow | :firn }
    }
  }

  // Each exposure is of old ice that was uncovered on its date, and is older than those before it.
  claim every exposure in result.exposures { has_happened(exposure, result.days, weather, min_age) }
  claim get_older(result.exposures)
  claim every at, day in result.days {
    day.is_accounted_for(result.exposures, weather.days[at].date, min_age)
  }

  // Old ice that's on top in the morning can't melt without giving finds.
  claim every day in result.days {
    if day.morning is :old_ice and day.predicted_layers != day.morning_layers { day.finds > 0.0 }
  }

  var column = copy point.column, days = List<PointDay>(), exposures = List<Exposure>()
  var predicted_cm = Map<Int, F64>()
  days.reserve(weather.days.size)
  for at, day in weather.days {
    invariant column.layers == layers_before(point, days, at)

    snow = snowfall(day.reading, point.terrain)
    heat = climate.heat(day, point.terrain)
    var today = record_day(edit column, edit exposures, day.date, snow, heat, min_age)
    if logged.get(at) is some(entry) {
      predicted_cm[at] = today.cover_cm
      today.was_walked = entry.is_walked
      if entry.cover_cm is some(measured_cm) {
        today.correct(edit column, edit exposures, measured_cm, day.date, min_age)
      }
    }

    days.push(today)
  }

  prove every at, day in days {
    every fell in 0..at + 1 {
      if is_unthawed(days, weather, fell, at) { day.morning is :snow | :firn }
    }
  } by {
    unthawed_snow_is_on_top(point, days, weather, min_age, fell, at)
  }

  has_old_ice_left = column.layers.any(layer => is_old_ice(layer, weather.last_date(), min_age))
  Forecast { name: point.name, days, exposures, has_old_ice_left, predicted_cm }
}
