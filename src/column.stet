// The layers under one square metre of the surface. Amounts are whole grams, so that none is lost
// to rounding. A kilogram is a millimetre of water.
import ./dating { Formed }

pub type Grams = Int where it >= 0

// In grams per cubic metre.
pub type Density = Int where 10_000 <= it <= solid_ice

pub const solid_ice = 917_000
const new_snow = 100_000
const aged_snow = 200_000
const unforeseen_snow = 400_000
const settled_snow = 450_000
const lightest_firn = 550_000
const lightest_ice = 830_000

const settling_days = 30
const creep_per_day = 200
const refreezing_percent = 10

// A day's melt is shared between layers in millionths of the day.
const whole_day = 1_000_000

pub table Kind | typical_density: Density {
  snow         | 400_000
  firn         | 650_000
  ice          | 900_000
}

pub fn kind_of(density: Density) -> Kind {
  if density < lightest_firn { :snow } else if density < lightest_ice { :firn } else { :ice }
}

pub data Layer { formed: Formed, grams: Grams, density: Density } where grams > 0

pub fn Layer.kind(self) -> Kind { kind_of(@density) }

pub fn Layer.thickness_cm(self) -> F64 { 100.0 * F64(@grams) / F64(@density) }

// Depths are matched in whole nanometres, which add up exactly. A gram is over 1,000 of them.
pub type Nanometres = Int where it >= 0

const nanometres_per_metre = 1_000_000_000

fn Layer.thickness_nm(self) -> Nanometres { @grams * nanometres_per_metre / @density }

// The bottom layer comes first.
pub type Column { pub readonly layers: List<Layer> = [] }
  // Layers stay in age order.
  claim every i in 1..@layers.size { @layers[i - 1].formed.day <= @layers[i].formed.day }

pub fn Column.new() -> Column {
  claim result.layers.is_empty()

  Column {}
}

pub spec fn total_grams(layers: [Layer]) -> Int { layers.sum(layer => layer.grams) }

// Whether a layer from that day may be laid on top.
pub fn Column.is_no_younger_than(self, day: Int) -> Bool {
  @layers.is_empty() or @layers[@layers.size - 1].formed.day <= day
}

pub fn Column.lay(edit self, layer: Layer) {
  proved require @is_no_younger_than(layer.formed.day)
  claim @layers == old @layers + [layer]

  @layers.push(layer)
}

pub fn Column.add_snow(edit self, formed: Formed, grams: Grams) {
  proved require @is_no_younger_than(formed.day)
  claim @layers
    == if grams == 0 {
      old @layers
    } else {
      old @layers + [Layer { formed, grams, density: new_snow }]
    }

  if grams > 0 { @lay(Layer { formed, grams, density: new_snow }) }
}

// Snow settles within weeks. Then it creeps, to firn in about a year and to ice in about five.
fn packed_for_a_day(density: Density) -> Density {
  claim density <= result <= max(density, 450_000) + 200

  if kind_of(density) is :ice { return density }
  density + max((settled_snow - density) / settling_days, creep_per_day)
}

// A day's packing keeps a layer's date and water, and is far too slow to turn snow into ice.
pub spec fn is_packed_from(layer: Layer, before: Layer) -> Bool {
  layer.formed == before.formed
    and layer.grams == before.grams
    and before.density <= layer.density <= max(before.density, 450_000) + 200
}

// Packs every layer for one day.
pub fn Column.pack(edit self) {
  claim @layers.size == old @layers.size
  claim every i, layer in @layers { is_packed_from(layer, (old @layers)[i]) }
  claim total_grams(@layers) == total_grams(old @layers)

  for edit layer in @layers { layer.density = packed_for_a_day(layer.density) }
}

// What one day can melt. Warmth acts on every surface alike, and sunlight as far as it's absorbed.
pub data Heat { warmth: Grams, sunlight: Grams }

fn absorbed_percent(density: Density) -> u8 {
  match kind_of(density) {
    :snow => if density < aged_snow { 20 } else { 35 }
    :firn => 45
    :ice => 70
  }
}

// What would melt in a whole day, if the surface stayed the same.
fn Heat.melt_per_day(self, surface: Density) -> Grams {
  @warmth + @sunlight * absorbed_percent(surface) / 100
}

// Whether `after` is `before` with just `melted` taken off it, from the top down. A layer loses
// something only if all those above it have gone.
pub spec fn is_melted_from_top(before: [Layer], melted: [Layer], after: [Layer]) -> Bool {
  untouched = before.size - melted.size
  0 <= untouched <= after.size <= min(untouched + 1, before.size)
    and after[..untouched] == before[..untouched]
    and every at in untouched..before.size {
      part = melted[before.size - 1 - at]
      left = if at < after.size { after[at].grams } else { 0 }
      part.formed == before[at].formed
        and part.density == before[at].density
        and part.grams + left == before[at].grams
    }
}

// Melts for one day, from the top down. Returns what melted of each layer, in that order.
pub fn Column.melt(edit self, heat: Heat) -> List<Layer> {
  // Whatever is still covered is untouched, and the top layer can only have thinned.
  claim @layers.size <= old @layers.size
  claim every i in 0..@layers.size - 1 { @layers[i] == (old @layers)[i] }
  claim every i, layer in @layers {
    layer.formed == (old @layers)[i].formed
      and layer.density == (old @layers)[i].density
      and layer.grams <= (old @layers)[i].grams
  }

  claim is_melted_from_top(old @layers, result, @layers)
  claim total_grams(@layers) + total_grams(result) == total_grams(old @layers)
  claim if heat.warmth == 0 and heat.sunlight == 0 { @layers == old @layers }
  claim if heat.warmth > 0 and old @layers.size > 0 { result.size > 0 }

  var melted = List<Layer>(), time_left = whole_day
  while @layers.size > 0 {
    // Only whole layers have gone so far. Thinning one ends the day.
    invariant @layers.size <= old @layers.size and @layers == (old @layers)[..@layers.size]

    top_at = @layers.size - 1
    top = @layers[top_at]
    rate = heat.melt_per_day(top.density)
    meltable = rate * time_left / whole_day
    if meltable == 0 { break }
    if meltable < top.grams {
      melted.push(Layer { ..top, grams: meltable })
      @layers[top_at].grams -= meltable
      break
    }

    melted.push(top)
    _ = @layers.pop()
    time_left -= top.grams * whole_day / rate
  }

  melted
}

// Freezes as much of the water as the layer's pores hold, and returns how much that was.
fn Layer.soak(edit self, water: Grams) -> Grams {
  claim result <= water and @grams == old @grams + result
  claim @formed == old @formed and @density >= old @density

  room = @grams * (solid_ice - @density) / @density
  frozen = min(water, room)
  @density = @density * (@grams + frozen) / @grams
  @grams += frozen
  frozen
}

// Meltwater trickles down to the uppermost ice, where a share of it freezes and fills the snow from
// below. It takes the date of the layer that it fills, since a layer of its own would lie beneath
// older snow. Returns the water that runs off.
pub fn Column.refreeze(edit self, meltwater: Grams) -> Grams {
  claim @layers.size == old @layers.size
  claim every i, layer in @layers {
    layer.formed == (old @layers)[i].formed
      and layer.grams >= (old @layers)[i].grams
      and layer.density >= (old @layers)[i].density
  }

  claim total_grams(@layers) + result == total_grams(old @layers) + meltwater
  claim result <= meltwater
  claim if meltwater == 0 { @layers == old @layers }

  var freezing: Grams = meltwater * refreezing_percent / 100
  draining = meltwater - freezing
  if freezing == 0 { return draining }

  top_ice = @layers.find_last_where(layer => layer.kind() is :ice)
  first_porous = if top_ice is some(at) { at + 1 } else { 0 }
  for at in first_porous..@layers.size {
    if freezing == 0 { break }
    freezing -= @layers[at].soak(freezing)
  }

  draining + freezing
}

pub spec fn total_nanometres(layers: [Layer]) -> Int {
  layers.sum(layer => layer.grams * 1_000_000_000 / layer.density)
}

// Whether `after` is `before` with some taken off the top, or else with that day's snow laid on it.
pub spec fn is_trimmed_or_topped(before: [Layer], after: [Layer], day: Int) -> Bool {
  after.size <= before.size + 1 and every at, layer in after {
    if at < before.size {
      layer.formed == before[at].formed
        and layer.density == before[at].density
        and layer.grams <= before[at].grams
        and (at == after.size - 1 or layer.grams == before[at].grams)
    } else {
      layer.formed.day == day and layer.density == 400_000
    }
  }
}

// Makes the layers from `base` up as deep as `depth`, to the nearest gram. An excess comes off the
// top, and a shortfall goes on as snow from `today`. Any depth above 0 leaves at least a gram.
pub fn Column.set_depth(edit self, base: Size, depth: Nanometres, today: Formed) {
  proved require base <= @layers.size, @is_no_younger_than(today.day)
  claim @is_no_younger_than(today.day)
  claim is_trimmed_or_topped(old @layers, @layers, today.day)
  claim base <= @layers.size and @layers[..base] == (old @layers)[..base]
  claim (@layers.size > base) == (depth > 0)

  // A gram of the lightest snow is 0.01 cm deep.
  claim (total_nanometres(@layers[base..]) - depth).abs() <= 100_000

  var kept = base, unfilled = depth
  while kept < @layers.size and @layers[kept].thickness_nm() <= unfilled {
    invariant total_nanometres(@layers[base..kept]) + unfilled == depth

    unfilled -= @layers[kept].thickness_nm()
    kept += 1
  }

  (formed, density) = if kept < @layers.size {
    (@layers[kept].formed, @layers[kept].density)
  } else {
    (today, unforeseen_snow)
  }

  nearest = (unfilled * density + nanometres_per_metre / 2) / nanometres_per_metre
  grams = if kept == base and depth > 0 { max(nearest, 1) } else { nearest }
  @layers.truncate(kept)
  if grams > 0 { @lay(Layer { formed, grams, density }) }
}
