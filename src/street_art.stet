// Draws the street. A cell is two columns of the terminal, which makes it roughly square.
import extra/tui { Color, Frame, Style }
import ./artist { Artist }
import ./car_art
import ./cone { Cone }
import ./palette
import ./picture { Glaze, Picture }
import ./potholes { Hole, Potholes, Spot }
import ./road { Cell, Column, Row, curb_row }
import ./shift { Shift }
import ./timing { ticks_per_second }

pub const columns = road.length * 2

// The sidewalk takes one row below the curb.
pub const rows = curb_row + 2

pub fn busy_street(shift: Shift) -> Frame {
  var frame = bare_street(shift.traffic.cones)
  draw_tile_stacks(edit frame)
  for spot in shift.potholes.spots { draw_spot(edit frame, spot) }
  for cone in shift.traffic.cones {
    put(edit frame, cone.cell, "▟▙", palette.orange, surface(cone.cell.y))
  }

  is_lit = shift.ticks / 5 % 2 == 0
  for car in shift.traffic.cars { car_art.draw(edit frame, car, is_lit) }
  draw_artist(edit frame, shift.artist, shift.traffic.cones)
  frame
}

// The street with no traffic, and a caption under each picture.
pub fn quiet_street(potholes: Potholes) -> Frame {
  var frame = bare_street([])
  for spot in potholes.spots { draw_spot(edit frame, spot) }
  for hole in potholes.holes { draw_caption(edit frame, hole, potholes) }
  frame
}

fn draw_caption(edit frame: Frame, hole: Hole, potholes: Potholes) {
  picture = hole.picture
  surviving = potholes.surviving(picture)
  if surviving == 0 { return }

  is_whole = potholes.is_whole(picture)
  text: Text = if is_whole {
    " ★ {picture.name} "
  } else {
    " {picture.name} {surviving}/{potholes.size_of(picture)} "
  }

  column = hole.corner.x * 2 + picture.width() - text.char_count() / 2
  style = Style {
    color: if is_whole { palette.yellow } else { palette.white },
    background: palette.pit,
  }

  frame.put(column, road.top_row(hole.lane) + road.lane_width, text, style)
}

fn put(edit frame: Frame, cell: Cell, text: Str, color: Color, background: Color) {
  frame.put(cell.x * 2, cell.y, text, Style { color, background })
}

fn bare_street(cones: [Cone]) -> Frame {
  var frame = Frame.new((columns, rows))
  for y in 0..=curb_row {
    for x in 0..road.length {
      cell = Cell { x, y }
      (text, color) = marking(cell, cones)
      put(edit frame, cell, text, color, surface(y))
    }
  }

  frame.put(0, curb_row + 1, " ".repeat(columns), Style { background: palette.concrete })
  frame
}

// Worn tracks show where the wheels will run.
fn is_track(y: Row) -> Bool {
  road.lane_at(y) is some(lane) and y - road.top_row(lane) is 0 | 3
}

fn surface(y: Row) -> Color {
  if y == curb_row { return palette.concrete }
  if is_track(y) { palette.wheel_track } else { palette.asphalt }
}

fn marking(cell: Cell, cones: [Cone]) -> (Str, Color) {
  if road.lane_at(cell.y) is some(lane) {
    if cones.any(cone => cone.shelters(lane, cell.x, cell.x)) { return (" ·", palette.orange) }

    // A track's darker shade shows only in 256 colors, so it has a mark too.
    return (if is_track(cell.y) { "› " } else { "  " }, palette.tread)
  }

  match cell.y {
    0 => ("══", :numbered(178))
    5 | 10 => (if cell.x % 4 < 2 { "━━" } else { "  " }, :numbered(252))
    15 => ("──", :numbered(252))
    else => ("▔▔", palette.white)
  }
}

fn draw_tile_stacks(edit frame: Frame) {
  for left in 3..columns by 11 {
    for index, letter in "rygb".bytes {
      style = Style { color: palette.glaze(letter), background: palette.concrete }
      frame.put(left + index, curb_row + 1, "■", style)
    }
  }
}

// A wet tile shows the seconds until it sets, and only then its part of the picture.
fn draw_spot(edit frame: Frame, spot: Spot) {
  match spot.tile {
    :bare => put(edit frame, spot.cell, "░░", :numbered(94), palette.pit)
    :ruined => put(edit frame, spot.cell, "××", palette.red, palette.pit)
    :wet(left) => {
      seconds = "{left.ceil_div(ticks_per_second)}"
      put(edit frame, spot.cell, seconds.pad_start(2, '~'), :numbered(24), :numbered(152))
    }
    :permanent => draw_glaze(edit frame, spot.cell.x * 2, spot.cell.y, spot.glaze)
  }
}

fn draw_glaze(edit frame: Frame, column: Int, row: Int, glaze: Glaze) {
  for side in 0..2 {
    (upper, lower) = (palette.glaze(glaze[side]), palette.glaze(glaze[side + 2]))
    palette.put_pixels(edit frame, column + side, row, upper, lower)
  }
}

pub fn draw_picture(edit frame: Frame, column: Int, row: Int, picture: Picture) {
  for piece in picture.pieces() {
    draw_glaze(edit frame, column + piece.column * 2, row + piece.row, piece.glaze)
  }
}

// The artist shows how many tiles they carry, and turns orange while they hide a cone.
fn draw_artist(edit frame: Frame, artist: Artist, cones: [Cone]) {
  is_on_cone = cones.any(cone => cone.cell == artist.cell)
  vest = if is_on_cone { palette.orange } else { Color.numbered(118) }
  text: Text = if artist.is_dazed() { "@*" } else { "@{artist.tiles}" }
  style = Style { color: palette.black, background: vest, bold: true }
  frame.put(artist.cell.x * 2, artist.cell.y, text, style)
}
