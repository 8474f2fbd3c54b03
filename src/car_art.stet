// Draws a car from above. Each cell of the street is two pixels by two.
import extra/tui { Color, Frame, Style }
import ./car { Car, Model, Paint }
import ./palette
import ./road

// The half of each model that's on the driver's left: Body, Roof, Window, Tire, Headlight, tail
// Light, Indicator and a truck's Cargo. The other half is its mirror image.
table left_half(model: Model) -> [Str; 4] {
  :compact     => ["..TT..TT..", "IBTTBBTTBI", "LWRRRWWBBH", "BWRRRWWBBB"]
  :sedan       => ["..TT....TT..", "IBTTBBBBTTBI", "LBWRRRWWBBBH", "BBWRRRWWBBBB"]
  :taxi        => ["..TT....TT..", "IBTTBBBBTTBI", "LBWRRRWWBBBH", "BBWRHRWWBBBB"]
  :van         => ["..TT........TT..", "IBTTBBBBBBBBTTBI", "LRRRRRRRRRRBWWBH", "BRRRRRRRRRRBWWBB"]
  :short_truck => [".CTTCCCCTT..", "ICTTCCCCTTBI", "LCTTCCCCRWWH", "BCTTCCCCRWWB"]
  :long_truck  => [".CTTCCCCCCCCTT..", "ICTTCCCCCCCCTTBI", "LCTTCCCCCCCCRWWH", "BCTTCCCCCCCCRWWB"]
}

// The colors of the body and the roof. They're muted, so that the mosaics stand out.
table paint_colors(model: Model, paint: Paint) -> (u8, u8) {
  :taxi | _      => (178, 220)
  _     | :brick => (131, 167)
  _     | :teal  => (30, 73)
  _     | :slate => (61, 104)
  _     | :cream => (144, 187)
  _     | :plum  => (96, 139)
}

// `is_lit` says whether indicators are in the bright half of their blink.
pub fn draw(edit frame: Frame, car: Car, is_lit: Bool) {
  for row in 0..road.lane_width {
    for x in 0..car.model.length * 2 {
      upper = pixel(car, x, row * 2, is_lit)
      lower = pixel(car, x, row * 2 + 1, is_lit)
      (column, line) = (car.tail * 2 + x, car.top() + row)
      if letter_at(car.model, x, row * 2) == 'C' {
        // Cargo is hatched, so that a truck and its rear axle show without color.
        frame.put(column, line, "╬", Style { color: palette.black, background: upper })
      } else {
        palette.put_pixels(edit frame, column, line, upper, lower)
      }
    }
  }
}

fn letter_at(model: Model, x: Int, y: Int) -> u8 { left_half(model)[min(y, 7 - y)][x] }

fn pixel(car: Car, x: Int, y: Int, is_lit: Bool) -> Color {
  (body, roof) = paint_colors(car.model, car.paint)
  match letter_at(car.model, x, y) {
    'B' => :numbered(body)
    'R' | 'C' => :numbered(roof)
    'W' => :numbered(17)
    'T' => palette.black
    'H' => palette.white
    'L' => if car.is_braking { palette.red } else { :numbered(52) }
    'I' => if is_lit and is_signaling(car, to_left: y < 4) {
      palette.yellow
    } else {
      :numbered(body)
    }
    '.' => palette.wheel_track
    else => panic("every letter of a car has a color")
  }
}

fn is_signaling(car: Car, to_left: Bool) -> Bool {
  car.signal is some(lane)
    and (road.top_row(lane) - car.top()).sign() == if to_left { -1 } else { 1 }
}
