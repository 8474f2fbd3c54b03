// A player for tests, which picks its next key by looking at the shift.
import ./app { App }
import ./artist { Direction }
import ./cone { Cone }
import ./potholes { Hole }
import ./road { Cell, Column, Row, curb_row }
import ./shift { Action, Shift }

fn is_dangerous(shift: Shift, cell: Cell) -> Bool {
  shift.traffic.cars.any(car => {
    is_stopped_by_cone = shift.traffic.cones.any(cone => {
      car.holds(cone.lane) and car.nose() < cone.cell.x <= cell.x
    })

    reach = if is_stopped_by_cone { 0 } else { 20 / car.pace }
    car.top() <= cell.y <= car.bottom() and car.tail <= cell.x <= car.nose() + reach
  })
}

// Drivers queue and merge just before a cone, so it's safer to cross its lane just after it.
fn crossing(shift: Shift, goal: Cell) -> Int {
  (from, to) = (shift.artist.cell.y / 5, goal.y / 5)
  in_the_way = shift.traffic.cones.filter(cone => {
    min(from, to) <= cone.lane <= max(from, to)
      and cone.lane != to
      and cone.cell.x - goal.x is 0..12
  })

  in_the_way.map(cone => min(cone.cell.x + 1, road.length - 1)).max() else goal.x
}

// Walks along and then across, and waits on the painted lines for a gap.
fn walk(shift: Shift, goal: Cell) -> Action? {
  here = shift.artist.cell
  column = crossing(shift, goal)
  direction: Direction = if here.x != column {
    if here.x < column { :right } else { :left }
  } else if here.y < goal.y {
    :down
  } else {
    :up
  }

  next = try shift.artist.cell_toward(direction)
  if is_dangerous(shift, next) { none } else { :step(direction) }
}

// Takes the artist to that cell, and lets time pass only while they wait for a gap.
pub fn walk_to(edit app: App, goal: Cell) {
  while app.shift.artist.cell != goal {
    expect app.shift.phase is :working
    stood = app.shift.artist.cell
    if walk(app.shift, goal) is some(step) { app.act(step) }
    if app.shift.artist.cell == stood { app.tick() }
  }
}

pub fn use_cone_at(edit app: App, cell: Cell) {
  walk_to(edit app, cell)
  app.act(:use_cone)
}

pub fn go_and(shift: Shift, goal: Cell, action: Action) -> Action? {
  if shift.artist.cell == goal { action } else { walk(shift, goal) }
}

fn cone_cell(hole: Hole) -> Cell {
  Cell { x: Column(hole.corner.x - 1), y: Row(road.top_row(hole.lane) + 2) }
}

fn protects_wet_work(shift: Shift, cone: Cone) -> Bool {
  shift.potholes.spots.any(spot => {
    spot.tile is :wet(_)
      and road.lane_at(spot.cell.y) is some(lane)
      and cone.shelters(lane, spot.cell.x, spot.cell.x)
  })
}

// Mends the holes one by one. With cones, it shelters each, and fetches a cone that's idle if it
// must. It leaves alone all but the first `holes`.
pub fn choose(shift: Shift, uses_cones: Bool, holes: Int = 9) -> Action? {
  here = shift.artist.cell
  if is_dangerous(shift, here) {
    return :step(if here.y % 5 <= 2 { :up } else { :down })
  }

  if shift.artist.tiles == 0 { return walk(shift, Cell { ..here, y: curb_row }) }

  // Without a cone, it's no use trying a ruined cell again.
  todo =
    shift.potholes.spots.filter(spot => spot.tile is :bare or (uses_cones and spot.tile is :ruined))
  picture = (try todo.first()).picture
  hole = try shift.potholes.holes.first_items(holes)
    .first_where(each_hole => each_hole.picture == picture)
  if uses_cones {
    // Two cones jam the last lane, so a cone that has done its job is fetched at once.
    (ours, others) =
      (cone_cell(hole), shift.traffic.cones.filter(cone => cone.cell != cone_cell(hole)))
    if others.first_where(cone => not protects_wet_work(shift, cone)) is some(idle) {
      return go_and(shift, idle.cell, :use_cone)
    }

    if others.size == shift.traffic.cones.size { return go_and(shift, ours, :use_cone) }
  }

  nearest = try todo
    .filter(spot => spot.picture == picture)
    .min_by(spot => { (spot.cell.x - here.x).abs() + (spot.cell.y - here.y).abs() })
  go_and(shift, nearest.cell, :lay_tile)
}

// Spreads that many keys evenly over each second.
pub fn has_key_due(shift: Shift, keys_per_second: Int) -> Bool {
  shift.ticks * keys_per_second % 20 < keys_per_second
}
