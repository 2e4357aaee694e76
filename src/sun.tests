const level = Terrain { slope_deg: 0.0, aspect_deg: none, shade: 0.0, drift: 1.0 }
const megajoules_per_watt_day = 0.0864

fn august_light(terrain: Terrain, sunshine_h: F64 = 12.0) -> F64 {
  Course(61.6, 227).light_at(terrain, sunshine_h)
}

fn facing(aspect_deg: F64) -> Terrain { Terrain { ..level, slope_deg: 30.0, aspect_deg } }

test "agrees with FAO 56's examples 8 and 9, at 20 degrees south on 3 September" {
  course = Course(-20.0, 246)
  expect (course.light_on(zenith) * megajoules_per_watt_day - 32.2).abs() < 0.2
  expect course.daylight_h.to_fixed(1) == "11.7"
}

test "agrees with FAO 56's example 10, in Rio de Janeiro in May" {
  expect (Course(-22.9, 135).light_at(level, 7.1) * megajoules_per_watt_day - 14.5).abs() < 0.15
}

test "a south slope gets the most light, and a north slope the least" {
  (north, east) = (august_light(facing(0.0)), august_light(facing(90.0)))
  (south, west) = (august_light(facing(180.0)), august_light(facing(270.0)))
  expect north < east < south and north < august_light(level) < south
  expect (east - west).abs() < 1e-9
}

test "full shade is like a day with no sunshine" {
  expect august_light(Terrain { ..level, shade: 1.0 }) == august_light(level, 0.0)
  expect 0.0 < august_light(level, 0.0) < august_light(level, 6.0)
}

test "sunshine can't outlast the day" {
  expect august_light(level, 24.0) == august_light(level, 20.0)
}

test "the far north has a polar night and a midnight sun" {
  expect Course(78.0, 355).light_at(level, each(0.0, 3.0)) == 0.0
  expect Course(78.0, 172).daylight_h == 24.0
}

test "the light is a sound number on every day, from pole to pole" {
  latitude = each(-90.0, 0.0, 66.56, 90.0)
  for day in 1..=366 {
    expect 0.0 <= Course(latitude, day).light_at(facing(180.0), 0.0) < 600.0
  }
}
