// Keeps its own account of each tile, from the spec's words, and calls none of the game's rules.
import extra/tui { Frame }
import ./conditions { Conditions }
import ./road { Cell, Column, Row }
import ./shift { Shift }
import ./sight { Sight }

pub type Referee {
  conditions: Conditions,
  // For each cell that has a tile in it, the tick at which that will be permanent.
  sets_at: Map<(Int, Int), Int> = Map(),
  laid_since_curb: Int = 0,
  tiles_ruined: Int = 0,
}

pub fn Referee.new(conditions: Conditions) -> Referee { Referee { conditions } }

pub fn Referee.see_action(edit self, shift: Shift) {
  here = shift.artist.cell
  if here.y == 16 { @laid_since_curb = 0 }
  spot = shift.potholes.spots.first_where(each_spot => each_spot.cell == here) else return
  if spot.tile is :wet(_) and not @sets_at.has((here.x, here.y)) {
    slowness = if @conditions.has_rain { 2 } else { 1 }
    @sets_at[(here.x, here.y)] = shift.ticks + spot.picture.setting_ticks * slowness
    @laid_since_curb += 1
    expect @laid_since_curb <= 8
  }
}

pub fn Referee.see_tick(edit self, shift: Shift) {
  if shift.artist.cell.y == 16 { @laid_since_curb = 0 }
  for car in shift.traffic.cars {
    top = [1, 6, 11][car.lane] + car.offset
    for x in [car.tail + 1, car.tail + car.model.length - 2] {
      is_full_axle = car.model is :short_truck | :long_truck and x == car.tail + 1
      for y in top..=top + 3 {
        if top < y < top + 3 and not is_full_axle { continue }
        if @sets_at.get((x, y)) is some(tick) and tick >= shift.ticks {
          _ = @sets_at.swap_remove((x, y))
          @tiles_ruined += 1
        }
      }
    }
  }

  for spot in shift.potholes.spots {
    if @sets_at.get((spot.cell.x, spot.cell.y)) is some(tick) {
      expect spot.tile == if tick > shift.ticks { :wet(tick - shift.ticks) } else { :permanent }
    } else {
      expect spot.tile is :bare | :ruined
    }
  }
}

// The pictures and the score have to be those of the tiles that the referee saw survive.
pub fn Referee.see_closing_view(self, frame: Frame, shift: Shift) {
  survivors = @sets_at.keys().map(((x, y)) => Cell { x: Column(x), y: Row(y) })
  Sight(frame, top: 2).expect_mosaics(shift.potholes.holes, survivors)

  var points = 0, whole = 0
  for hole in shift.potholes.holes {
    pieces = hole.picture.pieces()
    count = pieces.count(piece => {
      @sets_at.has((hole.corner.x + piece.column, hole.corner.y + piece.row))
    })

    if count == pieces.size { whole += 1 }
    points += count * [30, 20, 10][hole.lane] * if count == pieces.size { 2 } else { 1 }
  }

  spare = if whole == 9 { max(4800 - shift.ticks, 0) / 20 } else { 0 }
  bonus: Text = if spare > 0 { " with {spare} s to spare" } else { "" }
  expect frame.text().contains("Score {points + spare * 20}{bonus}   {whole} whole picture")
  expect frame.text().contains("   {@tiles_ruined} tile")
  expect frame.text().contains("   {shift.near_misses} dive")
  expect frame.text().contains("The city declares it a gallery.") == (whole == 9)
}
