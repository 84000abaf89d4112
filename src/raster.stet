// Fits the county onto a grid of terminal cells, and decides which area each cell shows.
import ./county { County, Place, PlaceId }

// A cell is about twice as tall as it's wide.
const cell_height = 2.0

// Keeps a point that's far off the grid in a range where cells can be counted.
const far = 1 << 24

// `scale` is in columns for each unit of x, and so is `radius`, how far an area's shade spreads.
pub type Raster {
  pub readonly columns: Size,
  pub readonly rows: Size,
  center: (F64, F64),
  scale: F64,
  radius: F64,
}

fn extent(values: [F64]) -> (F64, F64) {
  var low = F64.infinity(), high = -F64.infinity()
  for value in values { (low, high) = (min(low, value), max(high, value)) }
  (low, high)
}

// At zoom 0 the whole county fits. Each level doubles the scale, around `focus` if there is one.
pub fn Raster.new(land: County, columns: Size, rows: Size, zoom: Size, focus: PlaceId?) -> Raster {
  (west, east) = extent(land.places.map(place => place.x))
  (south, north) = extent(land.places.map(place => place.y))
  (width, height) = (east - west, north - south)

  // The usual distance between neighbors, whether they're spread out, in a line or all in one spot.
  count = F64(max(land.places.count(place => place.population > 0), 1))
  spread = max((width * height / count).sqrt(), max(width, height) / count)
  spacing = if spread > 0.0 { spread } else { 1.0 }

  fit = min(F64(columns) / (width + spacing), F64(rows) * cell_height / (height + spacing))
  scale = fit * F64(1 << zoom)
  center = match focus {
    some(id) if zoom > 0 => (land.places[id].x, land.places[id].y)
    else => ((west + east) / 2.0, (south + north) / 2.0)
  }

  Raster { columns, rows, center, scale, radius: max(0.85 * spacing * scale, cell_height) }
}

// The column and the row, with their fractions.
pub fn Raster.point(self, place: Place) -> (F64, F64) {
  column = F64(@columns) / 2.0 + (place.x - @center.0) * @scale
  (column, F64(@rows) / 2.0 - (place.y - @center.1) * @scale / cell_height)
}

fn whole(position: F64) -> Int { position.floor().to_int_clamped(-far, far) }

pub fn Raster.cell(self, place: Place) -> (Int, Int) {
  (column, row) = @point(place)
  (whole(column), whole(row))
}

// A cell's position in a list of all the cells, or none if it's off the grid.
pub fn Raster.index(self, cell: (Int, Int)) -> Size? {
  (column, row) = cell
  if 0 <= column < @columns and 0 <= row < @rows { row * @columns + column } else { none }
}

// The inhabited place that each cell shows, which is the nearest one. But of the places that are in
// a cell, it shows the one with the fewest crews in reach, so that a small gap isn't hidden.
pub fn Raster.areas(self, land: County, depths: [Size]) -> List<PlaceId?> {
  var shown = List<PlaceId?>.filled(@columns * @rows, none)
  var nearest = List.filled(@columns * @rows, @radius * @radius)
  for id, place in land.places {
    if place.population == 0 { continue }
    (x, y) = @point(place)
    (first_row, last_row) = (whole(y - @radius / cell_height), whole(y + @radius / cell_height))
    for row in max(first_row, 0)..min(last_row + 1, @rows) {
      for column in max(whole(x - @radius), 0)..min(whole(x + @radius) + 1, @columns) {
        distance = (F64(column) + 0.5 - x).powi(2) + ((F64(row) + 0.5 - y) * cell_height).powi(2)
        at = row * @columns + column
        if distance < nearest[at] { (nearest[at], shown[at]) = (distance, id) }
      }
    }
  }

  for id, place in land.places {
    at = @index(@cell(place)) else continue
    if place.population > 0 and not (shown[at] is some(other) and depths[other] <= depths[id]) {
      shown[at] = id
    }
  }

  shown
}

// A Braille character has two columns of four dots, and these are their bits.
const dot_bits: [[u8; 4]; 2] = [[0x01, 0x02, 0x04, 0x40], [0x08, 0x10, 0x20, 0x80]]

// Draws a straight line into `dots`, which has the Braille bits of each cell.
pub fn Raster.add_line(self, edit dots: [u8], from: Place, to: Place) {
  ((x, y), (end_x, end_y)) = (@point(from), @point(to))
  steps = whole(max((end_x - x).abs() * 2.0, (end_y - y).abs() * 4.0)) + 1
  for step in 0..=steps {
    share = F64(step) / F64(steps)
    (across, down) =
      (whole((x + (end_x - x) * share) * 2.0), whole((y + (end_y - y) * share) * 4.0))
    at = @index((across.floor_div(2), down.floor_div(4))) else continue
    dots[at] |= dot_bits[across.floor_mod(2)][down.floor_mod(4)]
  }
}
