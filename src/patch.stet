// The surveyed points of an ice patch, and the layers that are known to lie under each.
import time { Date }
import ./column { Column, Density, Kind, Layer, kind_of }
import ./dating { Formed }
import ./sheet { BadInput, OptionalColumn, Row }

pub data Terrain {
  slope_deg: F64,
  aspect_deg: F64?,  // The compass bearing that the slope faces.
  shade: F64,        // The share of direct sunshine that's blocked.
  drift: F64,        // The wind leaves this many times the snow that falls.
} where 0.0 <= slope_deg <= 90.0, 0.0 <= shade <= 1.0, 0.0 <= drift <= 100.0

pub data Point { name: Text, terrain: Terrain, column: Column }

const aspect_column = OptionalColumn { name: "aspect_deg", clues: [:starts_with("aspect")] }
const density_column = OptionalColumn { name: "density_kg_m3", clues: [:starts_with("density")] }

// Keeps the file's order.
pub fn parse_terrain(text: Str) -> Map<Text, Terrain> {
  claim terminates

  var terrain = Map<Text, Terrain>()
  for row in sheet.rows(text, ["point", "slope_deg", "shade", "drift"], [aspect_column]) {
    name = row.text("point")
    if name.is_empty() { fail row.refusal("the point has no name") }
    if terrain.has(name) { fail row.refusal("the point {name} is listed twice") }
    terrain[name] = Terrain {
      slope_deg: row.number("slope_deg", 0.0, 90.0),
      aspect_deg: row.optional_number("aspect_deg", 0.0, 360.0),
      shade: row.number("shade", 0.0, 1.0),
      drift: row.number("drift", 0.0, 100.0),
    }
  }

  if terrain.is_empty() { fail BadInput { message: "there are no points" } }
  terrain
}

data ListedLayer { line: Int, layer: Layer }

// Reads each point's layers from the surface down, as they lay on the morning of `start`.
pub fn parse_layers(text: Str, terrain: Map<Text, Terrain>, start: Date) -> List<Point> {
  claim terminates

  claim if succeeds {
    every point in result { point.column.is_no_younger_than(start.day_number()) }
  }

  // No point is dropped, or given another's terrain.
  claim if succeeds {
    result.map(point => point.name) == terrain.keys()
      and every point in result { identical(terrain.get(point.name), some(point.terrain)) }
  }

  var cores = Map<Text, List<ListedLayer>>()
  for row in sheet.rows(text, ["point", "kind", "formed", "thickness_cm"], [density_column]) {
    name = row.text("point")
    if not terrain.has(name) { fail row.refusal("there's no point named \"{name}\"") }
    cores.get_or_insert(name, []).push(ListedLayer { line: row.line, layer: parse_layer(row) })
  }

  var points = List<Point>()
  for name, ground in terrain {
    core = cores.get(name) else fail BadInput { message: "the point {name} has no layers" }
    points.push(Point { name, terrain: ground, column: stack(core, start) })
  }

  points
}

// Layers aren't sorted into order, since that would hide a mistyped date.
fn stack(core: [ListedLayer], start: Date) -> Column {
  claim if succeeds { result.layers == core.map(listed => listed.layer).reversed() }
  claim if succeeds { result.is_no_younger_than(start.day_number()) }

  var column = Column.new()
  for ListedLayer { line, layer } in reverse core {
    if layer.formed.day > start.day_number() {
      fail BadInput {
        message: "line {line}: the layer from {layer.formed} is later than the first day, {start}",
      }
    }

    if not column.is_no_younger_than(layer.formed.day) {
      fail BadInput {
        message: "line {line}: the layer from {layer.formed} is older than the one below it"
          + " (list layers from the surface down)",
      }
    }

    column.lay(layer)
  }

  column
}

fn parse_layer(row: Row) -> Layer {
  // What was measured as snow or firn never passes for ice, whatever density is given or left out.
  claim if succeeds {
    (result.density >= 830_000) == (Kind.from_name(row.text("kind").lower_ascii()) is some(:ice))
  }

  kind =
    Kind.from_name(row.text("kind").lower_ascii()) else fail row.misfit("kind", "snow, firn or ice")
  formed = Formed.parse(row.text("formed"))
    else fail row.misfit("formed", "a date, or a year such as 1650, 1300 BC or 3200 BP")
  density = parse_density(row, kind)
  metres = row.number("thickness_cm", 0.01, 500_000.0) / 100.0
  grams = (metres * F64(density)).round().to_int() else panic("both factors are in range")
  Layer { formed, grams, density }
}

fn parse_density(row: Row, kind: Kind) -> Density {
  if row.lacks("density_kg_m3") { return kind.typical_density }

  kilograms = row.number("density_kg_m3", 10.0, 917.0)
  density: Density = (kilograms * 1000.0).round().to_int() else panic("it's in range")
  if kind_of(density) != kind {
    fail row.refusal("{kilograms} kg/m3 is the density of {kind_of(density)}, and not of {kind}")
  }

  density
}
