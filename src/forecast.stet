// Runs a point's layers through the weather, and records what lies on top each day.
import time { Date }
import ./climate { Climate, snowfall }
import ./column { Column, Grams, Heat, Layer, total_grams }
import ./dating { Formed }
import ./patch { Point }
import ./weather { Weather }

pub table Surface | label: Str  | is_cover: Bool {
  snow            | "snow"      | true
  firn            | "firn"      | true
  young_ice       | "young ice" | true
  old_ice         | "old ice"   | false
  ground          | "ground"    | false
}

// One day at one point. Snow falls before the morning, and melt comes before the evening.
pub type PointDay {
  pub readonly snowfall: Grams,
  pub readonly morning: Surface,
  pub readonly evening: Surface,
  // What lies on the old ice in the evening, or on the ground if there's none.
  pub readonly cover_cm: F64,
  // A score for the objects that came out of the ice. It only serves to compare points and days.
  pub readonly finds: F64,
}
  claim if @snowfall > 0 { @morning is :snow }

// Whether old ice, or the ground that it has left, can be searched all day.
pub fn PointDay.is_bare(self) -> Bool { not @morning.is_cover and not @evening.is_cover }

// Ice came to the surface that's older than any before it at that point.
pub data Exposure { date: Date, formed: Formed }

// `days` has an entry for each day of the weather.
pub data Forecast {
  name: Text,
  days: List<PointDay>,
  exposures: List<Exposure>,
  has_old_ice_left: Bool,
}

// The oldest ice that has come to the surface by the end of that day.
pub fn Forecast.oldest_exposed(self, date: Date) -> Formed? {
  @exposures.last_where(exposure => exposure.date <= date)?.formed
}

// Objects from earlier thaws lie on old ice when it first appears: as many as in this much of it.
const first_exposure_cm = 10.0

fn is_old_ice(layer: Layer, date: Date, min_age: Int) -> Bool {
  layer.kind() is :ice and layer.formed.age_on(date) >= min_age
}

fn surface_of(top: Layer?, date: Date, min_age: Int) -> Surface {
  // Neither snow nor firn is ever taken for something to search, however old it is.
  claim if top is some(cover) and cover.density < 830_000 { result is :snow | :firn }
  claim (result is :ground) == (top is none)

  layer = top else return :ground
  match layer.kind() {
    :snow => :snow
    :firn => :firn
    :ice => if is_old_ice(layer, date, min_age) { :old_ice } else { :young_ice }
  }
}

fn cover_cm(layers: [Layer], date: Date, min_age: Int) -> F64 {
  var depth = 0.0
  for layer in reverse layers {
    if is_old_ice(layer, date, min_age) { break }
    depth += layer.thickness_cm()
  }

  depth
}

// Older ice is rarer, so ice that's four times as old counts double.
fn rarity(formed: Formed, date: Date) -> F64 { F64(formed.age_on(date)).sqrt() }

data Turnover { morning_top: Layer?, melted: List<Layer>, runoff: Grams }

fn pass_day(edit column: Column, date: Date, snow: Grams, heat: Heat) -> Turnover {
  proved require column.is_no_younger_than(date.day_number())
  claim column.is_no_younger_than(date.day_number())
  claim if snow > 0 { result.morning_top is some(top) and top.kind() is :snow }

  // A layer that's still covered at the end of the day has kept its place and lost nothing.
  claim every i in 0..min(column.layers.size - 1, old column.layers.size) {
    column.layers[i].formed == (old column.layers)[i].formed
      and column.layers[i].grams >= (old column.layers)[i].grams
  }

  claim total_grams(column.layers) == total_grams(old column.layers) + snow - result.runoff

  column.pack()
  column.add_snow(Formed.on(date), snow)
  morning_top: Layer? = column.layers.last()
  melted = column.melt(heat)
  runoff = column.refreeze(melted.sum(layer => layer.grams))
  Turnover { morning_top, melted, runoff }
}

// Records the layer if it's older than any old ice so far, and returns the finds that lay on it.
fn note_exposure(edit exposures: List<Exposure>, layer: Layer, date: Date) -> F64 {
  if exposures.last() is some(oldest) and oldest.formed.day <= layer.formed.day { return 0.0 }
  exposures.push(Exposure { date, formed: layer.formed })
  if exposures.size == 1 { first_exposure_cm * rarity(layer.formed, date) } else { 0.0 }
}

// Ice is old once it's `min_age` years old.
pub fn run(point: Point, weather: Weather, climate: Climate, min_age: Int) -> Forecast {
  require point.column.is_no_younger_than(weather.first_date().day_number())
  claim result.days.size == weather.days.size
  claim every at, day in result.days {
    day.snowfall == snowfall(weather.days[at].reading, point.terrain)
  }

  var column = copy point.column, days = List<PointDay>(), exposures = List<Exposure>()
  for at, day in weather.days {
    invariant column.is_no_younger_than(weather.first_date().day_number() + at)
    invariant days.size == at

    date = day.date
    snow = snowfall(day.reading, point.terrain)
    turnover = pass_day(edit column, date, snow, climate.heat(day, point.terrain))
    evening_top = column.layers.last()

    var finds = 0.0
    for layer in turnover.melted {
      if not is_old_ice(layer, date, min_age) { continue }
      finds += note_exposure(edit exposures, layer, date)
      finds += layer.thickness_cm() * rarity(layer.formed, date)
    }

    if evening_top is some(top) and is_old_ice(top, date, min_age) {
      finds += note_exposure(edit exposures, top, date)
    }

    days.push(PointDay {
      snowfall: snow,
      morning: surface_of(turnover.morning_top, date, min_age),
      evening: surface_of(evening_top, date, min_age),
      cover_cm: cover_cm(column.layers, date, min_age),
      finds,
    })
  }

  has_old_ice_left = column.layers.any(layer => is_old_ice(layer, weather.last_date(), min_age))
  Forecast { name: point.name, days, exposures, has_old_ice_left }
}
