import ./samples { valley }

test "north is up, and east is right" {
  land = County.new(
    [Place { name: "A", population: 1 }, Place { name: "B", x: 5.0, y: 5.0, population: 1 }],
    [],
  )
  grid = Raster.new(land, 40, 20, 0, none)
  (a, b) = (grid.cell(land.places[0]), grid.cell(land.places[1]))
  expect a.0 < b.0 and a.1 > b.1
}

test "zooming centers on the focus" {
  expect Raster.new(valley(), 40, 20, 3, 3).cell(valley().places[3]) == (20, 10)
}

type Side = Int where 1 <= it <= 30

test "every place is on the grid, and no cell hides a gap" (
  spots: List<(i8, i8, Bool)>,
  columns: Side,
  rows: Side,
) {
  land = County.new(
    spots.map(((x, y, _)) => Place { name: "", x: F64(x), y: F64(y), population: 1 }),
    [],
  )
  depths: List<Size> = spots.map(((_, _, is_covered)) => Size(Int(is_covered)))
  grid = Raster.new(land, columns, rows, 0, none)
  shown = grid.areas(land, depths)
  for id, place in land.places {
    expect grid.index(grid.cell(place)) is some(at)
      and shown[at] is some(area)
      and depths[area] <= depths[id]
  }
}
