// The player: where they stand, and the tiles that they carry.
import ./road { Cell, Column, Row, curb_row }

pub const max_tiles = 8
const dazed_ticks = 60

pub table Direction | dx: Int | dy: Int {
  up                | 0       | -1
  down              | 0       | 1
  left              | -1      | 0
  right             | 1       | 0
}

pub type Load = Int where 0 <= it <= max_tiles

pub type Artist {
  pub readonly cell: Cell = Cell { x: 4, y: curb_row },
  pub readonly tiles: Load = max_tiles,
  pub readonly ticks_to_recover: Size = 0,
}
  // Tiles come only from the curb.
  claim every method { @tiles <= old @tiles or @cell.y == curb_row }

pub fn Artist.new() -> Artist { Artist {} }

pub fn Artist.is_dazed(self) -> Bool { @ticks_to_recover > 0 }

// Returns the next cell that way, or none at the edge of the street.
pub fn Artist.cell_toward(self, direction: Direction) -> Cell? {
  Cell { x: try Column.of(@cell.x + direction.dx), y: try Row.of(@cell.y + direction.dy) }
}

pub fn Artist.move_to(edit self, cell: Cell) {
  @cell = cell
  if cell.y == curb_row { @tiles = max_tiles }
}

pub fn Artist.use_tile(edit self) {
  require @tiles > 0

  @tiles -= 1
}

pub fn Artist.return_to_curb(edit self) { @move_to(Cell { ..@cell, y: curb_row }) }

pub fn Artist.dive_for_curb(edit self) {
  claim @cell.y == curb_row and @tiles == max_tiles and @ticks_to_recover == dazed_ticks

  @return_to_curb()
  @ticks_to_recover = dazed_ticks
}

pub fn Artist.tick(edit self) {
  if @is_dazed() { @ticks_to_recover -= 1 }
}
