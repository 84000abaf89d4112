// Draws the county, shaded by how many of the crews on show could reach each area.
import extra/tui { Frame, Run, Style }
import ./county { County, PlaceId }
import ./crews { CoverCrew }
import ./outlook { Outlook }
import ./raster { Raster }
import ./words

// Each shade has its own pattern, which shows where there's no color.
table Shade | pattern: Str | ink: u8 | ground: u8 | legend: Str {
  gap       | "/"          | 203     | 124        | "0"
  one       | "░"          | 136     | 136        | "1"
  two       | "▒"          | 29      | 29         | "2"
  more      | "▓"          | 24      | 24         | "3+ crews"
}

table shade_for(depth: Size) -> Shade {
  0    => :gap
  1    => :one
  2    => :two
  else => :more
}

fn Shade.style(self) -> Style {
  Style { color: :numbered(@ink), background: :numbered(@ground) }
}

const white: tui.Color = :numbered(231)
const road_color: tui.Color = :numbered(253)
const crew_style = Style { color: white, background: :numbered(16), bold: true, reverse: true }

const focus_style = Style {
  color: :numbered(16),
  background: :numbered(51),
  bold: true,
  underline: true,
}

pub const star = Run {
  text: " ★ ",
  style: Style { color: :numbered(16), background: :numbered(226) },
}

// With fewer cells than this for each road, the roads would hide the shading.
const cells_per_road = 6
const cells_per_name = 70

// What is pointed out on the map, over the shading.
pub data Marks {
  focus: PlaceId? = none,
  extra_crew: PlaceId? = none,
  // A move to `focus`, and the areas that it would win and lose.
  coming_from: PlaceId? = none,
  won: List<PlaceId> = [],
  lost: List<PlaceId> = [],
}

// An area that a move would change keeps its color, since the move hasn't been made.
const won_mark = Run {
  text: "+",
  style: Style { color: :numbered(157), background: :numbered(Shade.gap.ground), bold: true },
}

const lost_mark = Run {
  text: "x",
  style: Style { color: :numbered(52), background: :numbered(Shade.one.ground), bold: true },
}

pub fn legend(marks: Marks) -> List<Run> {
  var runs = List<Run>()
  for shade in Shade.all {
    runs.push(Run { text: shade.pattern.repeat(2), style: shade.style() })
    runs.push(Run { text: " {shade.legend}  " })
  }

  if not marks.won.is_empty() { runs.append([won_mark, Run { text: " won  " }]) }
  if not marks.lost.is_empty() { runs.append([lost_mark, Run { text: " lost" }]) }
  runs
}

// `grounds` has each cell's background, and `is_written` says which cells hold a label.
type Sheet { grid: Raster, grounds: List<tui.Color>, is_written: List<Bool> }

pub fn draw(edit frame: Frame, land: County, shown: Outlook, marks: Marks, zoom: Size) {
  grid = Raster.new(land, frame.columns, frame.rows, zoom, marks.focus)
  cell_count = grid.columns * grid.rows
  var sheet = Sheet {
    grid,
    grounds: List<tui.Color>.filled(cell_count, :usual),
    is_written: List.filled(cell_count, false),
  }

  sheet.shade(edit frame, land, shown, marks)
  sheet.roads(edit frame, land)
  if (marks.coming_from, marks.focus) is (some(from), some(to)) {
    sheet.lines(edit frame, land, [(from, to)], focus_style.background)
  }

  sheet.labels(edit frame, land, shown, marks)
}

fn Sheet.put(self, edit frame: Frame, at: Size, text: Str, style: Style) {
  frame.put(at % @grid.columns, at / @grid.columns, text, style)
}

fn Sheet.shade(edit self, edit frame: Frame, land: County, shown: Outlook, marks: Marks) {
  (won, lost) = (Set.of(marks.won), Set.of(marks.lost))
  for at, found in @grid.areas(land, shown.depths) {
    area = found else continue
    shade = shade_for(shown.depths[area])
    @grounds[at] = shade.style().background
    mark = if won.has(area) {
      won_mark
    } else if lost.has(area) {
      lost_mark
    } else {
      Run { text: shade.pattern, style: shade.style() }
    }

    @put(edit frame, at, mark.text, Style { ..mark.style, background: @grounds[at] })
  }
}

fn Sheet.lines(
  self,
  edit frame: Frame,
  land: County,
  ends: [(PlaceId, PlaceId)],
  color: tui.Color,
) {
  var dots = List.filled(@grounds.size, u8(0))
  for (from, to) in ends {
    @grid.add_line(edit dots, land.places[from], land.places[to])
  }

  for at, bits in dots {
    if bits == 0 { continue }
    braille = Char.of(0x2800 + u32(bits)) else panic("Braille has all 256 patterns")
    @put(edit frame, at, "{braille}", Style { color, background: @grounds[at] })
  }
}

fn Sheet.roads(self, edit frame: Frame, land: County) {
  is_visible = land.places.map(place => @grid.index(@grid.cell(place)) is not none)
  var ends = Set<(PlaceId, PlaceId)>()
  for road in land.roads {
    if is_visible[road.from] or is_visible[road.to] {
      ends.add((min(road.from, road.to), max(road.from, road.to)))
      if ends.size * cells_per_road > @grounds.size { return }
    }
  }

  @lines(edit frame, land, ends.keys(), road_color)
}

// Whether `width` cells from this one are on the grid, and clear of other labels by a space.
fn Sheet.has_room(self, column: Int, row: Int, width: Size) -> Bool {
  if not (0 <= row < @grid.rows and 0 <= column <= @grid.columns - width) { return false }
  start = row * @grid.columns
  not @is_written[start + max(column - 1, 0)..start + min(column + width + 1, @grid.columns)].has(
    true
  )
}

// Centers `text` on a place, or on the first of `row_shifts` from it that has room. With no
// background of its own, it takes the place's.
fn Sheet.label(
  edit self,
  edit frame: Frame,
  place: county.Place,
  text: Str,
  style: Style,
  row_shifts: [Int],
) {
  (center, row) = @grid.cell(place)
  ground = @grounds[@grid.index((center, row)) else return]
  width = tui.display_width(text)
  column = max(min(center - width / 2, @grid.columns - width), 0)
  shift = row_shifts.first_where(down => @has_room(column, row + down, width)) else return
  frame.put(
    column,
    row + shift,
    text,
    if style.background is :usual { Style { ..style, background: ground } } else { style },
  )
  start = (row + shift) * @grid.columns + column
  for edit is_taken in @is_written[start..start + width] { is_taken = true }
}

// The crews at one place, with the expected ones in brackets.
fn team_name(team: [CoverCrew]) -> Text {
  free = team.filter(crew => not crew.is_expected()).map(crew => crew.name)
  expected = team.filter(crew => crew.is_expected()).map(crew => crew.name)
  (words.few_names(free) + words.few_names(expected).map(name => "({name})")).join("+")
}

// What's written first wins the room, so these are in order of importance.
fn Sheet.labels(edit self, edit frame: Frame, land: County, shown: Outlook, marks: Marks) {
  around = [0, 1, -1, 2, -2]
  for place, team in shown.crews().group_by(crew => crew.duty.place) {
    @label(edit frame, land.places[place], team_name(team), crew_style, around)
  }

  if marks.extra_crew is some(id) {
    @label(edit frame, land.places[id], star.text, star.style, around)
  }

  if marks.focus is some(id) {
    @label(edit frame, land.places[id], land.places[id].name, focus_style, around)
  }

  // A name for every place would bury the shading of a dense county.
  var inhabited = List<PlaceId>()
  for id, place in land.places {
    is_visible = @grid.index(@grid.cell(place)) is not none
    if is_visible and place.population > 0 and id != marks.focus { inhabited.push(id) }
  }

  inhabited.sort_by(id => (shown.depths[id] > 0, -Int(land.places[id].population)))
  for id in inhabited.first_items(@grounds.size / cells_per_name) {
    style = Style { color: white, bold: shown.depths[id] == 0 }
    @label(edit frame, land.places[id], land.places[id].name, style, [0, 1])
  }
}
