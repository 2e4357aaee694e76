fn fallen(grams: Grams) -> Column {
  var column = Column.new()
  column.add_snow(Formed.in_year(2027), grams)
  column
}

test "ten millimetres of water fall as ten centimetres of snow" {
  expect fallen(10_000).layers.map(layer => layer.thickness_cm()) == [10.0]
}

test "a dry day adds no layer" { expect fallen(0).layers.is_empty() }

test "snow packs to firn and then to ice, and keeps its water" {
  var column = fallen(10_000), kinds = List<Kind>()
  for _ in 0..7 {
    for _ in 0..365 { column.pack() }
    kinds.push(column.layers[0].kind())
  }

  expect kinds == [:snow, :firn, :firn, :firn, :firn, :ice, :ice]
  expect column.layers[0].grams == 10_000
}

test "a month of packing leaves a third of the depth" {
  var column = fallen(10_000)
  for _ in 0..30 { column.pack() }
  expect column.layers[0].thickness_cm().to_fixed(1) == "3.1"
}

test "each kind's typical density is of that kind" {
  kind = each(Kind.all)
  expect kind_of(kind.typical_density) == kind
}

// Takes the layers from the bottom up, and dates them a year apart.
fn stacked(layers: [(Kind, Grams)]) -> Column {
  var column = Column.new()
  for at, (kind, grams) in layers {
    column.lay(Layer { formed: Formed.in_year(1000 + at), grams, density: kind.typical_density })
  }

  column
}

fn amounts(layers: [Layer]) -> List<Int> { layers.map(layer => layer.grams) }

test "melt takes the top layer first" {
  var column = stacked([(:ice, 50_000), (:ice, 8000), (:snow, 2000)])
  expect amounts(column.melt(Heat { warmth: 5000, sunlight: 0 })) == [2000, 3000]
  expect amounts(column.layers) == [50_000, 5000]
}

test "a layer that melts exactly leaves the next one whole" {
  var column = stacked([(:ice, 8000), (:snow, 2000)])
  expect amounts(column.melt(Heat { warmth: 2000, sunlight: 0 })) == [2000]
  expect amounts(column.layers) == [8000]
}

test "sunlight melts dark ice faster than bright snow" {
  (kind, expected) = each((Kind.snow, 3500), (Kind.firn, 4500), (Kind.ice, 7000))
  var column = stacked([(kind, 50_000)])
  expect amounts(column.melt(Heat { warmth: 0, sunlight: 10_000 })) == [expected]
}

test "new snow is brightest" {
  var column = fallen(10_000)
  expect amounts(column.melt(Heat { warmth: 0, sunlight: 10_000 })) == [2000]
}

test "snow that lasts half the day leaves the ice half a day of sun" {
  var column = stacked([(:ice, 50_000), (:snow, 1750)])
  expect amounts(column.melt(Heat { warmth: 0, sunlight: 10_000 })) == [1750, 3500]
}

test "melt stops at the ground" {
  var column = stacked([(:ice, 1000), (:snow, 1000)])
  expect amounts(column.melt(Heat { warmth: 9000, sunlight: 9000 })) == [1000, 1000]
  expect column.melt(Heat { warmth: 9000, sunlight: 9000 }).is_empty()
}

test "a tenth of the meltwater freezes in the snow just above the ice" {
  var column = stacked([(:firn, 9000), (:ice, 50_000), (:snow, 4000), (:snow, 4000)])
  expect column.refreeze(10_000) == 9000
  expect amounts(column.layers) == [9000, 50_000, 5000, 4000]
  expect column.layers[2].density == 500_000
}

test "full snow becomes ice, and the rest freezes in the layer above" {
  var column = stacked([(:ice, 50_000), (:snow, 400), (:snow, 4000)])
  expect column.refreeze(10_000) == 9000
  expect amounts(column.layers) == [50_000, 917, 4483]
  expect column.layers.map(layer => layer.kind()) == [:ice, :ice, :snow]
}

test "water that finds no pores runs off" {
  var bare = stacked([(:ice, 50_000)]), thin = stacked([(:snow, 400)])
  expect bare.refreeze(10_000) == 10_000
  expect thin.refreeze(10_000) == 10_000 - 517
}

const centimetre = 10_000_000
const today = Formed.in_year(2027)

// There's 10 cm of each.
fn ice_firn_and_snow() -> Column { stacked([(:ice, 90_000), (:firn, 65_000), (:snow, 40_000)]) }

fn corrected(depth_cm: Size) -> Column {
  var column = ice_firn_and_snow()
  column.set_depth(1, depth_cm * centimetre, today)
  column
}

test "an excess comes off the top downwards, and stops at the base" {
  expect corrected(15) == stacked([(:ice, 90_000), (:firn, 65_000), (:snow, 20_000)])
  expect corrected(10) == stacked([(:ice, 90_000), (:firn, 65_000)])
  expect corrected(2) == stacked([(:ice, 90_000), (:firn, 13_000)])
  expect corrected(0) == stacked([(:ice, 90_000)])
}

test "a shortfall goes on top as today's snow" {
  expect corrected(25).layers
    == ice_firn_and_snow().layers + [Layer { formed: today, grams: 20_000, density: 400_000 }]
}

test "a depth that's right to the gram changes nothing" {
  var column = ice_firn_and_snow()
  column.set_depth(1, 20 * centimetre + each(-1, 0, 1), today)
  expect column == ice_firn_and_snow()
}

test "the least depth leaves a gram, on ice or on the ground" {
  var covered = ice_firn_and_snow(), ground = Column.new()
  covered.set_depth(1, 1, today)
  ground.set_depth(0, 1, today)
  expect amounts(covered.layers) == [90_000, 1] and amounts(ground.layers) == [1]
}
