// The street's potholes, and the tiles in them. Only this module can change a tile.
import bytes { Bytes }
import random { Rng }
import ./car { Car }
import ./conditions { Conditions }
import ./picture { Glaze, Picture }
import ./road { Cell, Column, Lane, Row }
import ./tile { Tile }

// `corner` is the top left of the picture, which may be sound asphalt.
pub data Hole { picture: Picture, lane: Lane, corner: Cell }

// One cell of a hole.
pub data Spot { cell: Cell, picture: Picture, glaze: Glaze, tile: Tile = :bare }

pub type Potholes { pub readonly holes: List<Hole>, pub readonly spots: List<Spot> }

// A kept try is saved with its potholes, so that the show has the very same pictures.
pub Potholes is Bytes

pub fn Potholes.new(holes: List<Hole>) -> Potholes {
  claim every spot in result.spots { spot.tile is :bare }

  var spots = List<Spot>()
  for hole in holes {
    for piece in hole.picture.pieces() {
      cell = Cell { x: Column(hole.corner.x + piece.column), y: Row(hole.corner.y + piece.row) }
      spots.push(Spot { cell, picture: hole.picture, glaze: piece.glaze })
    }
  }

  Potholes { holes, spots }
}

// Where each group of three holes begins.
const group_columns = [8, 19, 30]

// Holes lie three abreast, so that traffic which is turned away from one has to cross another.
// Each group has one narrow hole, and so does each lane. No picture is used twice.
pub fn Potholes.scattered(edit rng: Rng) -> Potholes {
  var narrow = Picture.all.filter(picture => picture.is_narrow())
  var wide = Picture.all.filter(picture => not picture.is_narrow())
  var narrow_lanes = road.lanes
  rng.shuffle(edit narrow)
  rng.shuffle(edit wide)
  rng.shuffle(edit narrow_lanes)

  var holes = List<Hole>()
  for group, column in group_columns {
    for lane in road.lanes {
      next = if lane == narrow_lanes[group] { narrow.pop() } else { wide.pop() }
      picture = next else panic("there are enough pictures of each kind")
      indent = if picture.is_narrow() {
        1
      } else {
        rng.between(0, road.lane_width - picture.height())
      }

      corner = Cell { x: Column(column + rng.below(3)), y: Row(road.top_row(lane) + indent) }
      holes.push(Hole { picture, lane, corner })
    }
  }

  Potholes.new(holes)
}

pub fn Potholes.spot_at(self, cell: Cell) -> Spot? { @spots.first_where(spot => spot.cell == cell) }

pub type CannotLay = no_hole | already_tiled

pub fn Potholes.lay(edit self, cell: Cell, conditions: Conditions) {
  claim @spots.size == (old @spots).size
  claim if takes_tile(old @spots, cell) { succeeds }
  claim if fails { @spots == old @spots } else { is_one_laid(old @spots, @spots, cell) }

  // A tile goes only in that cell, never over other work, and starts with its picture's full time.
  claim every i in 0..@spots.size {
    spec before = (old @spots)[i]
    @spots[i] == before
      or (before.cell == cell
        and before.tile is :bare | :ruined
        and @spots[i] == Spot { ..before, tile: :wet(conditions.setting_ticks(before.picture)) })
  }

  index = @spots.find_where(spot => spot.cell == cell) else fail CannotLay.no_hole
  if not @spots[index].tile.needs_work() { fail CannotLay.already_tiled }
  @spots[index].tile = :wet(conditions.setting_ticks(@spots[index].picture))
}

// The cell is in a hole, and has no sound tile in it.
pub spec fn takes_tile(spots: [Spot], cell: Cell) -> Bool {
  (any spot in spots { spot.cell == cell })
    and (every spot in spots { spot.cell != cell or spot.tile is :bare | :ruined })
}

pub spec fn is_one_laid(before: [Spot], after: [Spot], cell: Cell) -> Bool {
  after.size == before.size and any i in 0..before.size {
    before[i].cell == cell and before[i].tile is :bare | :ruined and after[i].tile is :wet(_)
  }
}

// Passes one tick, with the cars where they now are. Returns how many tiles their wheels ruined.
pub fn Potholes.tick(edit self, cars: [Car]) -> Size {
  claim @spots.size == (old @spots).size
  claim every i in 0..@spots.size { is_ticked((old @spots)[i], @spots[i], cars) }

  var ruined = 0
  for index in 0..@spots.size {
    spot = @spots[index]
    if spot.tile is not :wet(_) { continue }
    is_under_wheel = cars.any(car => car.has_wheel_on(spot.cell))
    if is_under_wheel { ruined += 1 }
    @spots[index].tile = spot.tile.after_tick(is_under_wheel)
  }

  ruined
}

pub spec fn is_ticked(before: Spot, after: Spot, cars: [Car]) -> Bool {
  is_touched = any car in cars { car.has_wheel_on(before.cell) }
  after == Spot { ..before, tile: before.tile.after_tick(is_touched) }
}

// Counts the tiles of this picture that are permanent.
pub fn Potholes.surviving(self, picture: Picture) -> Size {
  @spots.count(spot => spot.picture == picture and spot.tile is :permanent)
}

pub fn Potholes.size_of(self, picture: Picture) -> Size {
  @spots.count(spot => spot.picture == picture)
}

pub fn Potholes.is_whole(self, picture: Picture) -> Bool {
  @surviving(picture) == @size_of(picture)
}

pub fn Potholes.has_wet_tiles(self) -> Bool { @spots.any(spot => spot.tile is :wet(_)) }

pub fn Potholes.are_all_mended(self) -> Bool { @spots.all(spot => spot.tile is :permanent) }

pub fn Potholes.whole_pictures(self) -> Size { @holes.count(hole => @is_whole(hole.picture)) }
