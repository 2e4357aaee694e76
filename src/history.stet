// What it means for a forecast to be true to its layers. Only claims use these terms.
part of forecast

// The claims use this in place of `is_old_ice`, so that a slip there can't change both.
pub spec fn counts_as_old_ice(layer: Layer, date: Date, min_age: Int) -> Bool {
  layer.density >= 830_000 and layer.formed.age_on(date) >= min_age
}

pub spec fn is_on_top(surface: Surface, layers: [Layer], date: Date, min_age: Int) -> Bool {
  top = layers.last() else return surface is :ground
  match surface {
    :snow => top.density < 550_000
    :firn => 550_000 <= top.density < 830_000
    :young_ice => top.density >= 830_000 and not counts_as_old_ice(top, date, min_age)
    :old_ice => counts_as_old_ice(top, date, min_age)
    :ground => false
  }
}

// Whether the morning has all of last night's layers, and any snowfall on top of them.
pub spec fn is_morning_after(night: [Layer], morning: [Layer], snow: Int, date: Date) -> Bool {
  morning.size == night.size + (if snow > 0 { 1 } else { 0 })
    and every at, layer in night { is_packed_from(morning[at], layer) }
    and if snow > 0 {
      fresh = morning[night.size]
      fresh.grams == snow and fresh.density == 100_000 and fresh.formed.day == date.day_number()
    }
}

// Whether the day only took layers off the top. What's still covered has lost nothing.
pub spec fn is_evening_after(morning: [Layer], evening: [Layer]) -> Bool {
  evening.size <= morning.size and every at, layer in evening {
    layer.formed == morning[at].formed
      and layer.density >= morning[at].density
      and (at == evening.size - 1 or layer.grams >= morning[at].grams)
  }
}

// Whether a day carries on from last night's layers, and names the ones that are really on top.
pub spec fn PointDay.follows(self, night: [Layer], date: Date, min_age: Int) -> Bool {
  is_morning_after(night, @morning_layers, @snowfall, date)
    and is_evening_after(@morning_layers, @predicted_layers)
    and is_on_top(@morning, @morning_layers, date, min_age)
    and is_on_top(@predicted, @predicted_layers, date, min_age)
    and is_on_top(@evening, @evening_layers, date, min_age)
}

// Where the cover begins: just above the uppermost old ice, or else on the ground.
pub spec fn cover_base(layers: [Layer], date: Date, min_age: Int) -> Int {
  top_old_ice = layers.find_last_where(layer => counts_as_old_ice(layer, date, min_age))
  if top_old_ice is some(at) { at + 1 } else { 0 }
}

// Whether the evening's cover is the measured one, and is gone only if that was 0. Only the top has
// changed, and no old ice has gone.
//
// The team's rule allows 0.1 cm, but this allows only 100,000 nm, which is 0.01 cm. Layers hold
// whole grams, and that's the depth of a gram of the lightest snow. The rest of the 0.1 cm more
// than covers rounding the measured depth to nanometres.
pub spec fn PointDay.is_corrected_to(self, measured_cm: CoverCm, date: Date, min_age: Int) -> Bool {
  base = cover_base(@predicted_layers, date, min_age)
  is_trimmed_or_topped(@predicted_layers, @evening_layers, date.day_number())
    and base <= @evening_layers.size
    and @evening_layers[..base] == @predicted_layers[..base]
    and (every at in base..@evening_layers.size {
      not counts_as_old_ice(@evening_layers[at], date, min_age)
    })
    and (total_nanometres(@evening_layers[base..]) - nanometres_in(measured_cm)).abs() <= 100_000
    and (@evening is :old_ice | :ground) == (measured_cm == 0.0)
}

// Whether the day has the log's walk, and only a measured depth has changed what was predicted.
pub spec fn PointDay.is_true_to(self, entry: Entry?, date: Date, min_age: Int) -> Bool {
  @was_walked == (entry is some(given) and given.is_walked)
    and if entry?.cover_cm is some(measured_cm) {
      @is_corrected_to(measured_cm, date, min_age)
    } else {
      @evening_layers == @predicted_layers
    }
}

pub spec fn layers_before(point: Point, days: [PointDay], at: Int) -> [Layer] {
  if 0 < at <= days.size { days[at - 1].evening_layers } else { point.column.layers }
}

// Whether the days follow each other without a break, from the layers that were measured.
pub spec fn is_history_of(days: [PointDay], point: Point, weather: Weather, min_age: Int) -> Bool {
  days.size == weather.days.size and every at, day in days {
    day.follows(layers_before(point, days, at), weather.days[at].date, min_age)
  }
}

// Whether snow that was new on the morning of `fell` has met only frost before the day `at`, and no
// correction has taken anything off. After four years of that, it's on its way to being ice.
pub spec fn is_unthawed(days: [PointDay], weather: Weather, fell: Int, at: Int) -> Bool {
  0 <= fell <= at < min(days.size, weather.days.size)
    and at - fell <= 4 * 366
    and (days[fell].snowfall > 0 or fell > 0 and days[fell - 1].has_added_snow())
    and every between in fell..at {
      weather.days[between].reading.temp_c <= 0.0
        and (days[between].evening_layers == days[between].predicted_layers
          or days[between].has_added_snow())
    }
}

// Whether a correction laid snow on top.
pub spec fn PointDay.has_added_snow(self) -> Bool {
  @evening_layers.size > @predicted_layers.size
    and @evening_layers.last() is some(top)
    and top.density == 400_000
}

// The layers that had nothing over them at some time of the day: those that had gone by the
// evening, and the one that was left on top, both before and after water refroze in it.
pub spec fn uncovered(morning: [Layer], evening: [Layer]) -> [Layer] {
  top = max(evening.size - 1, 0)
  morning[min(top, morning.size)..] + evening[top..]
}

// What a correction takes off is only cover, so it adds just the layer that it leaves on top.
pub spec fn PointDay.uncovered_layers(self) -> [Layer] {
  uncovered(@morning_layers, @predicted_layers)
    + @evening_layers[max(@evening_layers.size - 1, 0)..]
}

// Whether one of the layers is old ice from that time.
pub spec fn has_old_ice(layers: [Layer], formed: Formed, date: Date, min_age: Int) -> Bool {
  any layer in layers {
    layer.formed == formed and counts_as_old_ice(layer, date, min_age)
  }
}

// Whether there are finds only if old ice was uncovered, and whether all such ice is listed.
pub spec fn PointDay.is_accounted_for(
  self,
  exposures: [Exposure],
  date: Date,
  min_age: Int,
) -> Bool {
  layers = @uncovered_layers()
  (@finds == 0.0 or any layer in layers { counts_as_old_ice(layer, date, min_age) })
    and every layer in layers {
      if counts_as_old_ice(layer, date, min_age) { is_listed(exposures, layer.formed, date) }
    }
}

// Whether ice at least that old is listed as exposed by that date.
pub spec fn is_listed(exposures: [Exposure], formed: Formed, date: Date) -> Bool {
  any exposure in exposures {
    exposure.date.day_number() <= date.day_number() and exposure.formed.day <= formed.day
  }
}

// Whether old ice from that time was uncovered on the exposure's date.
pub spec fn has_happened(
  exposure: Exposure,
  days: [PointDay],
  weather: Weather,
  min_age: Int,
) -> Bool {
  at = exposure.date.day_number() - weather.first_date().day_number()
  0 <= at < days.size
    and has_old_ice(days[at].uncovered_layers(), exposure.formed, exposure.date, min_age)
}

pub spec fn get_older(exposures: [Exposure]) -> Bool {
  every at in 1..exposures.size {
    exposures[at - 1].date.day_number() <= exposures[at].date.day_number()
      and exposures[at - 1].formed.day > exposures[at].formed.day
  }
}

spec fn end_by(exposures: [Exposure], day: Int) -> Bool {
  every exposure in exposures { exposure.date.day_number() <= day }
}
