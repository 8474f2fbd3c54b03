// One car or truck: the cells that it covers, and those of them that its wheels touch.
import ./cone { Cone }
import ./road { Cell, Lane, lane_pitch, lane_width }

pub table Model | length: Int | is_truck: Bool {
  compact       | 5           | false
  sedan         | 6           | false
  taxi          | 6           | false
  van           | 8           | false
  short_truck   | 6           | true
  long_truck    | 8           | true
}

pub const longest_car = Model.van.length

claim every model: Model { model.length <= longest_car }

pub type Paint = brick | teal | slate | cream | plum

// Cars are followed from well before the visible street, so that queues can form out of sight.
pub const entry = -32

pub type Position = Int where entry <= it <= road.length
pub type Offset = Int where -lane_pitch <= it <= lane_pitch

// The ticks that a car takes to move one cell, so a higher pace is slower.
pub type Pace = Int where 2 <= it <= 6

pub data Car {
  model: Model = :sedan,
  paint: Paint = :brick,
  tail: Position,
  // The lane that it's in, or that it's moving into.
  lane: Lane,
  // How many rows it is below that lane. This is 0 unless it's changing lanes.
  offset: Offset = 0,
  pace: Pace = 2,
  // The driver acts once in `pace` ticks, by steering and then going forward or braking.
  ticks_since_acting: Int = 0,
  // The ticks since it last moved forward.
  ticks_stood: Size = 0,
  is_braking: Bool = false,
  // The lane that a cone first turned it out of, which it will go back to.
  home: Lane? = none,
  // The lane that it's waiting or starting to move into.
  signal: Lane? = none,
}

pub fn Car.nose(self) -> Int { @tail + @model.length - 1 }
pub fn Car.top(self) -> Int { road.top_row(@lane) + @offset }
pub fn Car.bottom(self) -> Int { @top() + lane_width - 1 }
pub fn Car.is_merging(self) -> Bool { @offset != 0 }

pub fn Car.covers(self, cell: Cell) -> Bool {
  @tail <= cell.x <= @nose() and @top() <= cell.y <= @bottom()
}

// The wheels are on the car's two sides, one cell in from each end. A truck's rear wheels fill the
// two rows between as well.
pub fn Car.has_wheel_on(self, cell: Cell) -> Bool {
  claim if result { @covers(cell) }

  // A car that keeps to its lane straddles the lane's two middle rows, and misses the other lanes.
  // So does a truck, but for its rear axle, which straddles nothing.
  spec is_rear_of_truck = @model is :short_truck | :long_truck and cell.x == @tail + 1
  claim if is_rear_of_truck { result == @covers(cell) }
  claim if result and not @is_merging() and not is_rear_of_truck {
    cell.y == road.top_row(@lane) or cell.y == road.top_row(@lane) + 3
  }

  if @model.is_truck and cell.x == @tail + 1 { return @covers(cell) }
  (cell.x == @tail + 1 or cell.x == @nose() - 1) and (cell.y == @top() or cell.y == @bottom())
}

// A car that's changing lanes holds both of them until it has finished.
pub fn Car.holds(self, lane: Lane) -> Bool {
  claim if not @is_merging() { result == (lane == @lane) }
  claim every cell: Cell {
    if @covers(cell) and road.lane_at(cell.y) == some(lane) { result }
  }

  lane == @lane or (@offset < 0 and lane == @lane - 1) or (@offset > 0 and lane == @lane + 1)
}

// Returns whether it holds any of that lane from column `first` to column `last`.
pub fn Car.is_in(self, lane: Lane, first: Int, last: Int) -> Bool {
  @holds(lane) and @tail <= last and first <= @nose()
}

pub fn Car.shares_lane(self, other: Car) -> Bool {
  (@holds(0) and other.holds(0)) or (@holds(1) and other.holds(1)) or (@holds(2) and other.holds(2))
}

pub fn Car.is_on(self, cone: Cone) -> Bool { @is_in(cone.lane, cone.cell.x, cone.cell.x) }

pub spec fn are_apart(a: Car, b: Car) -> Bool {
  not a.shares_lane(b) or a.nose() < b.tail or b.nose() < a.tail
}

pub spec fn is_on_road(car: Car) -> Bool { 1 <= car.top() and car.bottom() <= 14 }
