const start = Date { year: 2027, month: 6, day: 1 }
const two_points = "point,slope_deg,aspect_deg,shade,drift\nA,20,45,0.25,1.5\nB,0,,0,1\n"

fn load(layers: Str, points: Str = two_points) -> List<Point> {
  parse_layers(
    "point,kind,formed,thickness_cm,density_kg_m3\n{layers}",
    parse_terrain(points),
    start,
  )
}

fn refusal(layers: Str, points: Str = two_points) -> Text {
  _ = load(layers, points) catch e { return e.message }
  "accepted"
}

test "points get their terrain, and their layers from the bottom up" {
  points = load("A,snow,2027-06-01,50,300\nB,firn,2025,10,\nA,Ice,1300 BC,200,\n")
  expect points.map(point => point.name) == ["A", "B"]
  expect points[0].terrain == Terrain { slope_deg: 20.0, aspect_deg: 45.0, shade: 0.25, drift: 1.5 }
  expect points[1].terrain.aspect_deg is none
  expect points[0].column.layers.map(layer => "{layer.formed} {layer.kind()} {layer.grams}")
    == ["1300 BC ice 1800000", "2027-06-01 snow 150000"]
}

test "layers may share a date" {
  expect load("A,ice,1650,1,\nA,ice,1650,1,\nB,ice,1650,1,\n")[0].column.layers.size == 2
}

test "the thinnest and lightest layer still has some water" {
  expect load("A,snow,2027,0.01,10\nB,ice,1650,1,\n")[0].column.layers[0].grams == 1
}

test "an old layer can't lie on a younger one" {
  expect refusal("A,ice,1300 BC,10,\nA,ice,1650,10,\n")
    == "line 2: the layer from 1300 BC is older than the one below it (list layers from the surface down)"
}

test "a layer can't come from the future" {
  expect refusal("A,snow,2027-06-02,10,\n")
    == "line 2: the layer from 2027-06-02 is later than the first day, 2027-06-01"
}

test "faulty layers are refused" {
  expect refusal("A,ice,1650,10,\n") == "the point B has no layers"
  expect refusal("C,ice,1650,10,\n") == "line 2: there's no point named \"C\""
  expect refusal("A,slush,1650,10,\n")
    == "line 2: kind has to be snow, firn or ice, but is \"slush\""
  expect refusal("A,ice,old,10,\n").starts_with("line 2: formed has to be a date, or a year")
  expect refusal("A,ice,1650,0,\n").starts_with("line 2: thickness_cm has to be a number")
  expect refusal("A,ice,1650,10,600\n")
    == "line 2: 600 kg/m3 is the density of firn, and not of ice"
  expect refusal("A,snow,2027,10,830\n")
    == "line 2: 830 kg/m3 is the density of ice, and not of snow"
  expect refusal("A,firn,2020,10,549\n")
    == "line 2: 549 kg/m3 is the density of snow, and not of firn"
}

test "faulty points are refused" {
  header = "point,slope_deg,shade,drift\n"
  expect refusal("", header) == "there are no points"
  expect refusal("", "{header},0,0,1\n") == "line 2: the point has no name"
  expect refusal("", "{header}A,0,0,1\nA,0,0,1\n") == "line 3: the point A is listed twice"
  expect refusal("", "{header}A,0,40,1\n")
    == "line 2: shade has to be a number from 0 to 1, but is \"40\""
}

test "a code for an unknown value isn't taken for terrain" {
  (cells, name) = each(
    ("-999,0,0,1", "slope_deg"),
    ("0,-999,0,1", "aspect_deg"),
    ("0,0,-999,1", "shade"),
    ("0,0,0,-999", "drift"),
  )
  expect refusal("", "point,slope_deg,aspect_deg,shade,drift\nA,{cells}\n")
    .starts_with("line 2: {name} has to be a number from 0 to")
}
