// Runs a point's layers through the weather, and records what lies on top each day.
import time { Date }
import ./climate { Climate, snowfall }
import ./column { Column, Grams, Heat, Layer, is_melted_from_top, is_packed_from, total_grams }
import ./dating { Formed }
import ./patch { Point }
import ./weather { Weather }

pub table Surface | label: Str  | is_cover: Bool {
  snow            | "snow"      | true
  firn            | "firn"      | true
  young_ice       | "young ice" | true
  old_ice         | "old ice"   | false
  ground          | "ground"    | false
}

// One day at one point. Snow falls before the morning, and melt comes before the evening.
pub type PointDay {
  pub readonly snowfall: Grams,
  pub readonly morning: Surface,
  pub readonly evening: Surface,
  // What lies on the old ice in the evening, or on the ground if there's none.
  pub readonly cover_cm: F64,
  // A score for the objects that came out of the ice. It only serves to compare points and days.
  pub readonly finds: F64,
  // The layers themselves, from the bottom up. Only claims read them, so they take no memory.
  pub readonly morning_layers: ProofOnly<List<Layer>>,
  pub readonly evening_layers: ProofOnly<List<Layer>>,
}
  claim if @snowfall > 0 { @morning is :snow }
  claim @finds >= 0.0

// Whether old ice, or the ground that it has left, can be searched all day.
pub fn PointDay.is_bare(self) -> Bool { not @morning.is_cover and not @evening.is_cover }

// Ice came to the surface that's older than any before it at that point.
pub data Exposure { date: Date, formed: Formed }

// `days` has an entry for each day of the weather.
pub data Forecast {
  name: Text,
  days: List<PointDay>,
  exposures: List<Exposure>,
  has_old_ice_left: Bool,
}

// The oldest ice that has come to the surface by the end of that day.
pub fn Forecast.oldest_exposed(self, date: Date) -> Formed? {
  @exposures.last_where(exposure => exposure.date <= date)?.formed
}

// The claims use this in place of `is_old_ice`, so that a slip there can't change both.
pub spec fn counts_as_old_ice(layer: Layer, date: Date, min_age: Int) -> Bool {
  layer.density >= 830_000 and layer.formed.age_on(date) >= min_age
}

pub spec fn is_on_top(surface: Surface, layers: [Layer], date: Date, min_age: Int) -> Bool {
  top = layers.last() else return surface is :ground
  match surface {
    :snow => top.density < 550_000
    :firn => 550_000 <= top.density < 830_000
    :young_ice => top.density >= 830_000 and not counts_as_old_ice(top, date, min_age)
    :old_ice => counts_as_old_ice(top, date, min_age)
    :ground => false
  }
}

// Whether the morning has all of last night's layers, and any snowfall on top of them.
pub spec fn is_morning_after(night: [Layer], morning: [Layer], snow: Int, date: Date) -> Bool {
  morning.size == night.size + (if snow > 0 { 1 } else { 0 })
    and every at, layer in night { is_packed_from(morning[at], layer) }
    and if snow > 0 {
      fresh = morning[night.size]
      fresh.grams == snow and fresh.density == 100_000 and fresh.formed.day == date.day_number()
    }
}

// Whether the day only took layers off the top. What's still covered has lost nothing.
pub spec fn is_evening_after(morning: [Layer], evening: [Layer]) -> Bool {
  evening.size <= morning.size and every at, layer in evening {
    layer.formed == morning[at].formed
      and layer.density >= morning[at].density
      and (at == evening.size - 1 or layer.grams >= morning[at].grams)
  }
}

// Whether a day carries on from last night's layers, and names the ones that are really on top.
pub spec fn PointDay.follows(self, night: [Layer], date: Date, min_age: Int) -> Bool {
  is_morning_after(night, @morning_layers, @snowfall, date)
    and is_evening_after(@morning_layers, @evening_layers)
    and is_on_top(@morning, @morning_layers, date, min_age)
    and is_on_top(@evening, @evening_layers, date, min_age)
}

pub spec fn layers_before(point: Point, days: [PointDay], at: Int) -> [Layer] {
  if 0 < at <= days.size { days[at - 1].evening_layers } else { point.column.layers }
}

// Whether the days follow each other without a break, from the layers that were measured.
pub spec fn is_history_of(days: [PointDay], point: Point, weather: Weather, min_age: Int) -> Bool {
  days.size == weather.days.size and every at, day in days {
    day.follows(layers_before(point, days, at), weather.days[at].date, min_age)
  }
}

// The layers that had nothing over them at some time of the day: those that had gone by the
// evening, and the one that was left on top, both before and after water refroze in it.
pub spec fn uncovered(morning: [Layer], evening: [Layer]) -> [Layer] {
  top = max(evening.size - 1, 0)
  morning[min(top, morning.size)..] + evening[top..]
}

// Whether one of the layers is old ice from that time.
pub spec fn has_old_ice(layers: [Layer], formed: Formed, date: Date, min_age: Int) -> Bool {
  any layer in layers {
    layer.formed == formed and counts_as_old_ice(layer, date, min_age)
  }
}

// Whether there are finds only if old ice was uncovered, and whether all such ice is listed.
pub spec fn PointDay.is_accounted_for(
  self,
  exposures: [Exposure],
  date: Date,
  min_age: Int,
) -> Bool {
  layers = uncovered(@morning_layers, @evening_layers)
  (@finds == 0.0 or any layer in layers { counts_as_old_ice(layer, date, min_age) })
    and every layer in layers {
      if counts_as_old_ice(layer, date, min_age) { is_listed(exposures, layer.formed, date) }
    }
}

// Whether ice at least that old is listed as exposed by that date.
pub spec fn is_listed(exposures: [Exposure], formed: Formed, date: Date) -> Bool {
  any exposure in exposures {
    exposure.date.day_number() <= date.day_number() and exposure.formed.day <= formed.day
  }
}

pub spec fn has_happened(
  exposure: Exposure,
  days: [PointDay],
  weather: Weather,
  min_age: Int,
) -> Bool {
  at = exposure.date.day_number() - weather.first_date().day_number()
  0 <= at < days.size
    and has_old_ice(
      uncovered(days[at].morning_layers, days[at].evening_layers),
      exposure.formed,
      exposure.date,
      min_age,
    )
}

pub spec fn get_older(exposures: [Exposure]) -> Bool {
  every at in 1..exposures.size {
    exposures[at - 1].date.day_number() <= exposures[at].date.day_number()
      and exposures[at - 1].formed.day > exposures[at].formed.day
  }
}

spec fn end_by(exposures: [Exposure], day: Int) -> Bool {
  every exposure in exposures { exposure.date.day_number() <= day }
}

// Objects from earlier thaws lie on old ice when it first appears: as many as in this much of it.
const first_exposure_cm = 10.0

fn is_old_ice(layer: Layer, date: Date, min_age: Int) -> Bool {
  layer.kind() is :ice and layer.formed.age_on(date) >= min_age
}

fn surface_of(top: Layer?, date: Date, min_age: Int) -> Surface {
  // Neither snow nor firn is ever taken for something to search, however old it is.
  claim if top is some(cover) and cover.density < 830_000 { result is :snow | :firn }
  claim (result is :ground) == (top is none)

  layer = top else return :ground
  match layer.kind() {
    :snow => :snow
    :firn => :firn
    :ice => if is_old_ice(layer, date, min_age) { :old_ice } else { :young_ice }
  }
}

fn cover_cm(layers: [Layer], date: Date, min_age: Int) -> F64 {
  var depth = 0.0
  for layer in reverse layers {
    if is_old_ice(layer, date, min_age) { break }
    depth += layer.thickness_cm()
  }

  depth
}

// Older ice is rarer, so ice that's four times as old counts double.
fn rarity(formed: Formed, date: Date) -> F64 {
  claim if formed.age_on(date) >= 1 { 0.9 <= result <= 2000.0 }

  F64(formed.age_on(date)).sqrt()
}

fn finds_in(melted: Layer, date: Date) -> F64 {
  claim if melted.formed.age_on(date) >= 1 { result > 0.0 }

  melted.thickness_cm() * rarity(melted.formed, date)
}

data Turnover {
  morning_top: Layer?,
  morning_layers: ProofOnly<List<Layer>>,
  melted: List<Layer>,
  runoff: Grams,
}

fn pass_day(edit column: Column, date: Date, snow: Grams, heat: Heat) -> Turnover {
  proved require column.is_no_younger_than(date.day_number())
  claim column.is_no_younger_than(date.day_number())
  claim if snow > 0 { result.morning_top is some(top) and top.kind() is :snow }
  claim result.morning_top == result.morning_layers.last()
  claim is_morning_after(old column.layers, result.morning_layers, snow, date)
  claim is_evening_after(result.morning_layers, column.layers)
  claim if heat.warmth == 0 and heat.sunlight == 0 { column.layers == result.morning_layers }

  // Only what was uncovered has melted, and no old ice has gone without being counted as melted.
  claim every part in result.melted {
    any layer in uncovered(result.morning_layers, column.layers) {
      layer.formed == part.formed and layer.density == part.density
    }
  }

  claim every at in column.layers.size..result.morning_layers.size {
    result.melted.has(result.morning_layers[at])
  }

  claim if column.layers != result.morning_layers {
    result.morning_top is some(top)
      and result.melted.first() is some(part)
      and part.formed == top.formed
      and part.density == top.density
  }

  // A layer that's still covered at the end of the day has kept its place and lost nothing.
  claim every i in 0..min(column.layers.size - 1, old column.layers.size) {
    column.layers[i].formed == (old column.layers)[i].formed
      and column.layers[i].grams >= (old column.layers)[i].grams
  }

  claim total_grams(column.layers) == total_grams(old column.layers) + snow - result.runoff

  column.pack()
  column.add_snow(Formed.on(date), snow)
  morning_top: Layer? = column.layers.last()
  spec morning_layers = column.layers
  melted = column.melt(heat)
  runoff = column.refreeze(melted.sum(layer => layer.grams))
  Turnover { morning_top, morning_layers: proof_only(morning_layers), melted, runoff }
}

// Records the layer if it's older than any old ice so far, and returns the finds that lay on it.
fn note_exposure(edit exposures: List<Exposure>, layer: Layer, date: Date) -> F64 {
  proved require layer.formed.age_on(date) >= 1
  proved require get_older(exposures), end_by(exposures, date.day_number())
  claim get_older(exposures) and end_by(exposures, date.day_number())
  claim exposures == old exposures
    or exposures == old exposures + [Exposure { date, formed: layer.formed }]
  claim is_listed(exposures, layer.formed, date)
  claim result >= 0.0

  if exposures.last() is some(oldest) and oldest.formed.day <= layer.formed.day { return 0.0 }
  exposures.push(Exposure { date, formed: layer.formed })
  if exposures.size == 1 { first_exposure_cm * rarity(layer.formed, date) } else { 0.0 }
}

// Returns the day's finds, and records any ice that's older than all before it.
fn note_finds(
  edit exposures: List<Exposure>,
  melted: [Layer],
  evening_top: Layer?,
  date: Date,
  min_age: Int,
) -> F64 {
  proved require min_age >= 1
  proved require get_older(exposures), end_by(exposures, date.day_number())
  claim get_older(exposures) and end_by(exposures, date.day_number())
  claim (old exposures).is_prefix_of(exposures)
  claim every at in old exposures.size..exposures.size {
    exposures[at].date == date
      and (has_old_ice(melted, exposures[at].formed, date, min_age)
        or evening_top is some(top)
          and top.formed == exposures[at].formed
          and counts_as_old_ice(top, date, min_age))
  }

  claim every layer in melted {
    if counts_as_old_ice(layer, date, min_age) {
      result > 0.0 and is_listed(exposures, layer.formed, date)
    }
  }

  claim if evening_top is some(top) and counts_as_old_ice(top, date, min_age) {
    is_listed(exposures, top.formed, date)
  } else {
    result == 0.0 or any layer in melted { counts_as_old_ice(layer, date, min_age) }
  }

  claim result >= 0.0

  var finds = 0.0
  for done, layer in melted {
    invariant finds >= 0.0
    invariant get_older(exposures) and end_by(exposures, date.day_number())
    invariant (old exposures).is_prefix_of(exposures)
    invariant every at in old exposures.size..exposures.size {
      exposures[at].date == date and has_old_ice(melted, exposures[at].formed, date, min_age)
    }

    invariant every at in 0..done {
      if counts_as_old_ice(melted[at], date, min_age) {
        finds > 0.0 and is_listed(exposures, melted[at].formed, date)
      }
    }

    invariant finds == 0.0 or any part in melted { counts_as_old_ice(part, date, min_age) }

    if not is_old_ice(layer, date, min_age) { continue }
    finds += note_exposure(edit exposures, layer, date)
    finds += finds_in(layer, date)
  }

  if evening_top is some(top) and is_old_ice(top, date, min_age) {
    finds += note_exposure(edit exposures, top, date)
  }

  finds
}

fn record_day(
  edit column: Column,
  edit exposures: List<Exposure>,
  date: Date,
  snow: Grams,
  heat: Heat,
  min_age: Int,
) -> PointDay {
  proved require min_age >= 1
  proved require get_older(exposures), end_by(exposures, date.day_number())
  proved require column.is_no_younger_than(date.day_number())
  claim column.is_no_younger_than(date.day_number())
  claim result.snowfall == snow and result.evening_layers == column.layers
  claim result.follows(old column.layers, date, min_age)
  claim total_grams(result.evening_layers) <= total_grams(old column.layers) + snow
  claim if heat.warmth == 0 and heat.sunlight == 0 {
    result.evening_layers == result.morning_layers
  }

  claim get_older(exposures) and end_by(exposures, date.day_number())
  claim (old exposures).is_prefix_of(exposures)
  claim every at in old exposures.size..exposures.size {
    exposures[at].date == date
      and has_old_ice(
        uncovered(result.morning_layers, result.evening_layers),
        exposures[at].formed,
        date,
        min_age,
      )
  }

  claim result.is_accounted_for(exposures, date, min_age)
  claim if result.morning is :old_ice and result.evening_layers != result.morning_layers {
    result.finds > 0.0
  }

  turnover = pass_day(edit column, date, snow, heat)
  evening_top: Layer? = column.layers.last()
  PointDay {
    snowfall: snow,
    morning: surface_of(turnover.morning_top, date, min_age),
    evening: surface_of(evening_top, date, min_age),
    cover_cm: cover_cm(column.layers, date, min_age),
    finds: note_finds(edit exposures, turnover.melted, evening_top, date, min_age),
    morning_layers: turnover.morning_layers,
    evening_layers: proof_only(column.layers),
  }
}

// Whether snow that settled on the day `fell` has met only frost before the day `at`. After four
// years of that, it's on its way to being ice.
pub spec fn is_unthawed(days: [PointDay], weather: Weather, fell: Int, at: Int) -> Bool {
  0 <= fell <= at < min(days.size, weather.days.size)
    and at - fell <= 4 * 366
    and days[fell].snowfall > 0
    and every between in fell..at { weather.days[between].reading.temp_c <= 0.0 }
}

proof fn unthawed_snow_is_on_top(
  point: Point,
  days: [PointDay],
  weather: Weather,
  min_age: Int,
  fell: Int,
  at: Int,
) {
  require is_history_of(days, point, weather, min_age), is_unthawed(days, weather, fell, at)

  require every i, day in days {
    if weather.days[i].reading.temp_c <= 0.0 { day.evening_layers == day.morning_layers }
  }

  claim days[at].morning_layers.last() is some(top) and top.density <= 450_000 + 200 * (at - fell)
  claim days[at].morning is :snow | :firn
  decreases at - fell

  if fell < at {
    unthawed_snow_is_on_top(point, days, weather, min_age, fell, at - 1)
  }
}

// Ice is old once it's `min_age` years old.
pub fn run(point: Point, weather: Weather, climate: Climate, min_age: Int) -> Forecast {
  proved require point.column.is_no_younger_than(weather.first_date().day_number())
  proved require min_age >= 1
  claim result.name == point.name and result.days.size == weather.days.size
  claim every at, day in result.days {
    day.snowfall == snowfall(weather.days[at].reading, point.terrain)
  }

  claim is_history_of(result.days, point, weather, min_age)

  // The point gains no more than falls on it, and loses nothing in a frost.
  claim every at, day in result.days {
    total_grams(day.evening_layers)
      <= total_grams(layers_before(point, result.days, at)) + day.snowfall
  }

  claim every at, day in result.days {
    if weather.days[at].reading.temp_c <= 0.0 { day.evening_layers == day.morning_layers }
  }

  // Snow from an earlier day still covers the point, until there's been a thaw.
  claim every at, day in result.days {
    every fell in 0..at + 1 {
      if is_unthawed(result.days, weather, fell, at) { day.morning is :snow | :firn }
    }
  }

  // Each exposure is of old ice that was uncovered on its date, and is older than those before it.
  claim every exposure in result.exposures { has_happened(exposure, result.days, weather, min_age) }
  claim get_older(result.exposures)
  claim every at, day in result.days {
    day.is_accounted_for(result.exposures, weather.days[at].date, min_age)
  }

  // Old ice that's on top in the morning can't melt without giving finds.
  claim every day in result.days {
    if day.morning is :old_ice and day.evening_layers != day.morning_layers { day.finds > 0.0 }
  }

  var column = copy point.column, days = List<PointDay>(), exposures = List<Exposure>()
  for at, day in weather.days {
    invariant column.is_no_younger_than(weather.first_date().day_number() + at)
    invariant days.size == at
    invariant column.layers == layers_before(point, days, at)
    invariant get_older(exposures) and end_by(exposures, weather.first_date().day_number() + at)
    invariant every exposure in exposures { has_happened(exposure, days, weather, min_age) }
    invariant every i, past in days {
      past.is_accounted_for(exposures, weather.days[i].date, min_age)
    }

    snow = snowfall(day.reading, point.terrain)
    heat = climate.heat(day, point.terrain)
    days.push(record_day(edit column, edit exposures, day.date, snow, heat, min_age))
  }

  prove every at, day in days {
    every fell in 0..at + 1 {
      if is_unthawed(days, weather, fell, at) { day.morning is :snow | :firn }
    }
  } by {
    unthawed_snow_is_on_top(point, days, weather, min_age, fell, at)
  }

  has_old_ice_left = column.layers.any(layer => is_old_ice(layer, weather.last_date(), min_age))
  Forecast { name: point.name, days, exposures, has_old_ice_left }
}
