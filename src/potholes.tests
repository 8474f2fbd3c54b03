import ./samples { let_set }

// A hole in the middle lane that has just been tiled all over.
fn freshly_tiled(picture: Picture, y: Row) -> Potholes {
  var potholes = Potholes.new([Hole { picture, lane: 1, corner: Cell { x: 20, y } }])
  for spot in copy potholes.spots { potholes.lay(spot.cell, Conditions {}) }
  potholes
}

// Drives one car down the whole street, and returns how many tiles it ruined.
fn drive_over(edit potholes: Potholes, offset: car.Offset) -> Int {
  var ruined = 0
  for tail in 0..road.length { ruined += potholes.tick([Car { tail, lane: 1, offset }]) }
  ruined
}

fn tile_at(potholes: Potholes, x: Column, y: Row) -> Tile? { potholes.spot_at(Cell { x, y })?.tile }

test "a car straddles a narrow patch, which sets on time" {
  var potholes = freshly_tiled(:fish, 7)
  expect drive_over(edit potholes, 0) == 0
  let_set(edit potholes, 59)
  expect potholes.surviving(:fish) == 0
  let_set(edit potholes, 1)
  expect potholes.surviving(:fish) == 8 and potholes.is_whole(:fish)
}

test "a car that's off its line ruins one row of a narrow patch" {
  var potholes = freshly_tiled(:fish, 7)
  expect drive_over(edit potholes, 1) == 4
  expect potholes.spots.all(spot => (spot.tile is :ruined) == (spot.cell.y == 7))
}

test "a wide patch loses just the rows that the wheels ran over" {
  var potholes = freshly_tiled(:heart, 6)
  expect drive_over(edit potholes, 0) == 6
  let_set(edit potholes, 100)
  expect potholes.spots.all(spot => (spot.tile is :permanent) == (spot.cell.y is 7 | 8))
  expect potholes.surviving(:heart) == 8 and not potholes.is_whole(:heart)
}

test "wheels don't harm a picture that has set" {
  var potholes = freshly_tiled(:heart, 6)
  let_set(edit potholes, 140)
  expect drive_over(edit potholes, each(-2..=2)) == 0 and potholes.is_whole(:heart)
}

test "a ruined cell takes a fresh tile, and other cells don't" {
  var potholes = freshly_tiled(:heart, 6)
  _ = drive_over(edit potholes, 0)
  potholes.lay(Cell { x: 20, y: 6 }, Conditions {})
  expect tile_at(potholes, 20, 6) == some(:wet(140))
  expect potholes.lay(Cell { x: 20, y: 7 }, Conditions {}) fails :already_tiled
  expect potholes.lay(Cell { x: 20, y: 9 }, Conditions {}) fails :no_hole
}

test "any street has nine different pictures, apart, bare and inside their lanes" (seed: u64) {
  var rng = random.new(seed)
  potholes = Potholes.scattered(edit rng)
  expect Set.of(potholes.holes.map(hole => hole.picture)).size == 9
  expect Set.of(potholes.spots.map(spot => (spot.cell.x, spot.cell.y))).size == potholes.spots.size
  expect potholes.spots.all(spot => spot.tile is :bare)
  for hole in potholes.holes {
    rows = potholes.spots.filter(spot => spot.picture == hole.picture).map(spot => spot.cell.y)
    expect rows.all(y => road.lane_at(y) == hole.lane)

    // Only the wide ones need a cone.
    top = road.top_row(hole.lane)
    expect (rows.has(top) or rows.has(top + 3)) == not hole.picture.is_narrow()
  }
}

test "holes lie three abreast, with one narrow hole in each group and in each lane" (seed: u64) {
  var rng = random.new(seed)
  holes = Potholes.scattered(edit rng).holes.sorted_by(hole => hole.corner.x)
  for group in holes.chunks(3) {
    expect group.map(hole => hole.lane).sorted() == [0, 1, 2]
    expect group.all(hole => group[2].corner.x < hole.corner.x + hole.picture.width())
    expect group.count(hole => hole.picture.is_narrow()) == 1
  }

  expect holes.filter(hole => hole.picture.is_narrow()).map(hole => hole.lane).sorted() == [0, 1, 2]
}

test "a truck's front passes over a narrow patch, and its rear tires ruin each tile that they reach" {
  var potholes = freshly_tiled(:fish, 7)
  model = each(car.Model.short_truck, :long_truck)
  for tail in 0..road.length {
    _ = potholes.tick([Car { model, tail, lane: 1 }])
    expect potholes.spots.all(spot => (spot.tile is :ruined) == (spot.cell.x <= tail + 1))
  }
}

test "a truck doesn't harm a narrow picture that has set" {
  var potholes = freshly_tiled(:fish, 7)
  let_set(edit potholes, 100)
  for tail in 0..road.length {
    expect potholes.tick([Car { model: :long_truck, tail, lane: 1 }]) == 0
  }

  expect potholes.is_whole(:fish)
}
