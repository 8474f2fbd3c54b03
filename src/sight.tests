// Reads the street back off a frame, in color, as the player sees it. It calls no drawing code.
import extra/tui { Color, Frame, Style }
import ./car { Car }
import ./picture { Glaze }
import ./potholes { Hole }
import ./road { Cell, Column, Row }
import ./shift { Shift }

data Glyph { char: Char, style: Style }

pub type Sight { rows: List<List<Glyph>> }

// `left` and `top` say where the street begins in the frame.
pub fn Sight.new(frame: Frame, left: Int = 0, top: Int = 0) -> Sight {
  var rows = List<List<Glyph>>()
  for runs in frame.runs()[top..top + 17] {
    var row = List<Glyph>()
    for run in runs {
      for char in run.text.chars { row.push(Glyph { char, style: run.style }) }
    }

    row.grow_to(frame.columns, Glyph { char: ' ', style: Style {} })
    rows.push(copy row[left..left + 80])
  }

  Sight { rows }
}

pub fn street_cells() -> List<Cell> {
  List.filled_by(40 * 17, i => Cell { x: Column(i % 40), y: Row(i / 40) })
}

pub fn Sight.text_at(self, cell: Cell) -> Text {
  "{@rows[cell.y][cell.x * 2].char}{@rows[cell.y][cell.x * 2 + 1].char}"
}

pub fn Sight.background_at(self, cell: Cell) -> Color { @rows[cell.y][cell.x * 2].style.background }

// Returns the text that can be seen in a cell, which leaves out any in its background's color.
pub fn Sight.visible_text_at(self, cell: Cell) -> Text {
  glyphs = @rows[cell.y][cell.x * 2..cell.x * 2 + 2]
  glyphs.map(glyph => if glyph.is_hidden() { " " } else { "{glyph.char}" }).join("")
}

fn Glyph.is_hidden(self) -> Bool { @style.color == @style.background and @style.color != :usual }

fn Glyph.upper_and_lower(self) -> (Color, Color)? {
  match @char {
    '█' => (@style.color, @style.color)
    '▀' => (@style.color, @style.background)
    else => none
  }
}

// Returns a cell's upper two pixels and then its lower two, or none if it shows text.
pub fn Sight.pixels_at(self, cell: Cell) -> [Color; 4]? {
  left = try @rows[cell.y][cell.x * 2].upper_and_lower()
  right = try @rows[cell.y][cell.x * 2 + 1].upper_and_lower()
  [left.0, right.0, left.1, right.1]
}

// Names a color by its letter in the pictures' drawings.
table letter_of(color: Color) -> u8 {
  :numbered(196) => 'r'
  :numbered(218) => 'p'
  :numbered(208) => 'o'
  :numbered(226) => 'y'
  :numbered(46)  => 'g'
  :numbered(28)  => 'G'
  :numbered(27)  => 'b'
  :numbered(117) => 's'
  :numbered(18)  => 'n'
  :numbered(93)  => 'v'
  :numbered(130) => 't'
  :numbered(231) => 'w'
  :numbered(16)  => 'k'
  else           => '?'
}

pub fn Sight.glaze_at(self, cell: Cell) -> Glaze? {
  pixels = try @pixels_at(cell)
  [letter_of(pixels[0]), letter_of(pixels[1]), letter_of(pixels[2]), letter_of(pixels[3])]
}

// Expects each survivor to show its own part of its picture, and no other cell to show a tile.
pub fn Sight.expect_mosaics(self, holes: [Hole], survivors: [Cell]) {
  var glazes = Map<Cell, Glaze>()
  for hole in holes {
    for piece in hole.picture.pieces() {
      cell = Cell { x: Column(hole.corner.x + piece.column), y: Row(hole.corner.y + piece.row) }
      if survivors.has(cell) { glazes[cell] = piece.glaze }
    }
  }

  expect glazes.size == survivors.size
  for cell in street_cells() { expect (cell, @glaze_at(cell)) == (cell, glazes.get(cell)) }
}

// Says what a cell looks like. Every cell of a car has a muted color, unless it's a tire.
fn Sight.look_at(self, cell: Cell) -> Text {
  if @text_at(cell).ends_with("╬") {
    pixels = @rows[cell.y][cell.x * 2].upper_and_lower() else return "cargo"
    return if 'r' == letter_of(pixels.0) or 'r' == letter_of(pixels.1) {
      "brake light"
    } else {
      "car"
    }
  }

  glaze = @glaze_at(cell) else {
    text = @text_at(cell)
    return if text is "  " | "› " | "══" | "━━" | "──" | "▔▔" { "road" } else { text }
  }

  if glaze == ['k'; 4] { return "tire" }
  if not glaze.has('?') { return "tile {glaze.utf8_lossy()}" }
  if glaze.has('r') { "brake light" } else { "car" }
}

fn part_of_car(car: Car, cell: Cell) -> Text? {
  (along, across) = (cell.x - car.tail, cell.y - [1, 6, 11][car.lane] - car.offset)
  if not (0 <= along < car.model.length and 0 <= across < 4) { return none }
  if (along == 1 or along == car.model.length - 2) and across is 0 | 3 { return "tire" }
  if car.model is :short_truck | :long_truck {
    if along == 1 { return "tire" }
    if 1 < along < car.model.length - 2 { return "cargo" }
  }

  if along == 0 and across is 1 | 2 and car.is_braking { "brake light" } else { "car" }
}

// Expects the whole of this car, and nothing else that looks like one.
pub fn Sight.expect_car(self, car: Car) {
  for cell in street_cells() {
    expect (cell, @look_at(cell)) == (cell, part_of_car(car, cell) else "road")
  }
}

// Says what a cell should look like, from the top down.
fn look_of(shift: Shift, cell: Cell) -> Text {
  if shift.artist.cell == cell {
    return if shift.artist.is_dazed() { "@*" } else { "@{shift.artist.tiles}" }
  }

  for car in shift.traffic.cars {
    if part_of_car(car, cell) is some(part) { return part }
  }

  if shift.traffic.cones.any(cone => cone.cell == cell) { return "▟▙" }
  if shift.potholes.spots.first_where(each_spot => each_spot.cell == cell) is some(spot) {
    return match spot.tile {
      :bare => "░░"
      :ruined => "××"
      :wet(left) if left > 180 => "{(left + 19) / 20}"
      :wet(left) => "~{(left + 19) / 20}"
      :permanent => "tile {spot.glaze.utf8_lossy()}"
    }
  }

  is_sheltered = shift.traffic.cones.any(cone => {
    0 <= cell.x - cone.cell.x <= 8 and 0 <= cell.y - [1, 6, 11][cone.lane] < 4
  })

  if is_sheltered { " ·" } else { "road" }
}

// Expects each cell to show what's really there.
pub fn Sight.expect_street(self, shift: Shift) {
  for cell in street_cells() {
    expect (cell, @look_at(cell)) == (cell, look_of(shift, cell))
  }
}
