// A player who waits on the curb, and darts out to a cell and back between two ticks.
import ./app { App }
import ./artist { Direction }
import ./road { Cell, Column, Row, curb_row }
import ./shift { Action }

// The tick on which a cone key is pressed, and the column and row where it is.
pub type Dart = (Int, Action, Int, Int)

// Takes any of the darts that are due, and then lets a tick pass.
pub fn tick(edit app: App, darts: [Dart]) {
  for (due, action, x, y) in darts {
    if due != app.shift.ticks { continue }
    cones = copy app.shift.traffic.cones
    run_to(edit app, Cell { x: Column(x), y: Row(y) })
    app.act(action)
    expect app.shift.traffic.cones != cones
    run_to(edit app, Cell { x: Column(x), y: curb_row })
  }

  app.tick()
}

// Goes by the shortest way between the cars.
pub fn run_to(edit app: App, goal: Cell) {
  var ways = Map<Cell, Direction>(), reached: List<Cell> = [goal], at = 0
  while at < reached.size {
    for way in Direction.all {
      x = Column.of(reached[at].x - way.dx) else continue
      y = Row.of(reached[at].y - way.dy) else continue
      from = Cell { x, y }
      if ways.has(from) or app.shift.traffic.covers(from) { continue }
      ways[from] = way
      reached.push(from)
    }

    at += 1
  }

  while app.shift.artist.cell != goal { app.act(:step(ways[app.shift.artist.cell])) }
}
