fn fallen(grams: Grams) -> Column {
  var column = Column.new()
  column.add_snow(Formed.in_year(2027), grams)
  column
}

test "ten millimetres of water fall as ten centimetres of snow" {
  expect fallen(10_000).layers.map(layer => layer.thickness_cm()) == [10.0]
}

test "a dry day adds no layer" { expect fallen(0).layers.is_empty() }

test "snow packs to firn and then to ice, and keeps its water" {
  var column = fallen(10_000), kinds = List<Kind>()
  for _ in 0..7 {
    for _ in 0..365 { column.pack() }
    kinds.push(column.layers[0].kind())
  }

  expect kinds == [:snow, :firn, :firn, :firn, :firn, :ice, :ice]
  expect column.layers[0].grams == 10_000
}

test "a month of packing leaves a third of the depth" {
  var column = fallen(10_000)
  for _ in 0..30 { column.pack() }
  expect column.layers[0].thickness_cm().to_fixed(1) == "3.1"
}

test "each kind's typical density is of that kind" {
  kind = each(Kind.all)
  expect kind_of(kind.typical_density) == kind
}
