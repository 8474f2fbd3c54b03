// Reads the street back off a frame, in color, as the player sees it. It calls no drawing code.
import extra/tui { Color, Frame, Style }
import ./picture { Glaze }
import ./potholes { Hole }
import ./road { Cell, Column, Row }

data Glyph { char: Char, style: Style }

pub type Sight { rows: List<List<Glyph>> }

// `left` and `top` say where the street begins in the frame.
pub fn Sight.new(frame: Frame, left: Int = 0, top: Int = 0) -> Sight {
  var rows = List<List<Glyph>>()
  for runs in frame.runs()[top..top + 17] {
    var row = List<Glyph>()
    for run in runs {
      for char in run.text.chars { row.push(Glyph { char, style: run.style }) }
    }

    row.grow_to(frame.columns, Glyph { char: ' ', style: Style {} })
    rows.push(copy row[left..left + 80])
  }

  Sight { rows }
}

pub fn street_cells() -> List<Cell> {
  List.filled_by(40 * 17, i => Cell { x: Column(i % 40), y: Row(i / 40) })
}

pub fn Sight.text_at(self, cell: Cell) -> Text {
  "{@rows[cell.y][cell.x * 2].char}{@rows[cell.y][cell.x * 2 + 1].char}"
}

fn Glyph.upper_and_lower(self) -> (Color, Color)? {
  match @char {
    '█' => (@style.color, @style.color)
    '▀' => (@style.color, @style.background)
    else => none
  }
}

// Returns a cell's upper two pixels and then its lower two, or none if it shows text.
pub fn Sight.pixels_at(self, cell: Cell) -> [Color; 4]? {
  left = try @rows[cell.y][cell.x * 2].upper_and_lower()
  right = try @rows[cell.y][cell.x * 2 + 1].upper_and_lower()
  [left.0, right.0, left.1, right.1]
}

// Names a color by its letter in the pictures' drawings.
table letter_of(color: Color) -> u8 {
  :numbered(196) => 'r'
  :numbered(218) => 'p'
  :numbered(208) => 'o'
  :numbered(226) => 'y'
  :numbered(46)  => 'g'
  :numbered(28)  => 'G'
  :numbered(27)  => 'b'
  :numbered(117) => 's'
  :numbered(18)  => 'n'
  :numbered(93)  => 'v'
  :numbered(130) => 't'
  :numbered(231) => 'w'
  :numbered(16)  => 'k'
  else           => '?'
}

pub fn Sight.glaze_at(self, cell: Cell) -> Glaze? {
  pixels = try @pixels_at(cell)
  [letter_of(pixels[0]), letter_of(pixels[1]), letter_of(pixels[2]), letter_of(pixels[3])]
}

// Expects each survivor to show its own part of its picture, and no other cell to show a tile.
pub fn Sight.expect_mosaics(self, holes: [Hole], survivors: [Cell]) {
  var glazes = Map<Cell, Glaze>()
  for hole in holes {
    for piece in hole.picture.pieces() {
      cell = Cell { x: Column(hole.corner.x + piece.column), y: Row(hole.corner.y + piece.row) }
      if survivors.has(cell) { glazes[cell] = piece.glaze }
    }
  }

  expect glazes.size == survivors.size
  for cell in street_cells() { expect (cell, @glaze_at(cell)) == (cell, glazes.get(cell)) }
}
