// How much sunlight reaches a sloping, shaded point. The sun's course is from FAO paper 56.
import math { pi, tau }
import ./patch { Terrain }

const solar_constant_w = 1361.0
const steps_per_day = 48

// Ångström's rule: a quarter of the light arrives through any cloud, and half more in sunshine.
const diffuse_share = 0.25
const direct_share = 0.5

data Direction { east: F64, north: F64, up: F64 }

fn Direction.dot(self, other: Direction) -> F64 {
  @east * other.east + @north * other.north + @up * other.up
}

const zenith = Direction { east: 0.0, north: 0.0, up: 1.0 }

// The sun's course on one day. `positions` has one for each step that it's above the horizon.
pub type Course { positions: List<Direction>, strength_w: F64, daylight_h: F64 }

pub fn Course.new(latitude_deg: F64, day_of_year: Int) -> Course {
  latitude = latitude_deg.to_radians()
  season = tau * F64(day_of_year) / 365.0
  declination = 0.409 * (season - 1.39).sin()

  var positions = List<Direction>()
  for step in 0..steps_per_day {
    hour_angle = tau * (F64(step) + 0.5) / F64(steps_per_day) - pi
    toward_noon = declination.cos() * hour_angle.cos()
    position = Direction {
      east: -declination.cos() * hour_angle.sin(),
      north: latitude.cos() * declination.sin() - latitude.sin() * toward_noon,
      up: latitude.sin() * declination.sin() + latitude.cos() * toward_noon,
    }

    if position.up > 0.0 { positions.push(position) }
  }

  // The cosine leaves its range in the polar night and under the midnight sun.
  sunset_angle = (-latitude.tan() * declination.tan()).clamp(-1.0, 1.0).acos()
  Course {
    positions,
    strength_w: solar_constant_w * (1.0 + 0.033 * season.cos()),
    daylight_h: 24.0 * sunset_angle / pi,
  }
}

// The day's mean light on a surface, in W/m², if there were no air.
fn Course.light_on(self, normal: Direction) -> F64 {
  var total = 0.0
  for position in @positions { total += max(position.dot(normal), 0.0) }
  @strength_w * total / F64(steps_per_day)
}

// A slope that faces no known way takes the sun as level ground does.
fn normal_of(terrain: Terrain) -> Direction {
  bearing = (terrain.aspect_deg else return zenith).to_radians()
  slope = terrain.slope_deg.to_radians()
  Direction {
    east: slope.sin() * bearing.sin(),
    north: slope.sin() * bearing.cos(),
    up: slope.cos(),
  }
}

// The day's mean light on a point, in W/m².
pub fn Course.light_at(self, terrain: Terrain, sunshine_h: F64) -> F64 {
  open_sky = (1.0 + terrain.slope_deg.to_radians().cos()) / 2.0
  diffuse = diffuse_share * open_sky * @light_on(zenith)

  // A summit can record more sunshine than the almanac has daylight.
  sunny_share = if sunshine_h >= @daylight_h { 1.0 } else { sunshine_h / @daylight_h }
  diffuse + direct_share * sunny_share * (1.0 - terrain.shade) * @light_on(normal_of(terrain))
}
