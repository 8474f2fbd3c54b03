import random
import ./car { Car }
import ./conditions { Conditions }
import ./samples { let_set }
import ./shift { Action }
import ./sight { Sight }
import ./tile { Tile }

test "each state of a tile looks different, even without color" {
  (tile, text) = each(
    (Tile.bare, "░░"),
    (:wet(320), "16"),
    (:wet(181), "10"),
    (:wet(180), "~9"),
    (:wet(160), "~8"),
    (:wet(1), "~1"),
    (:ruined, "××"),
    (:permanent, "▀█"),
  )
  var frame = Frame.new((columns, rows))
  draw_spot(edit frame, Spot {
    cell: Cell { x: 3, y: 2 },
    picture: :cat,
    glaze: ['r', 'b', 'g', 'b'],
    tile,
  })

  expect Sight(frame).text_at(Cell { x: 3, y: 2 }) == text
}

test "every picture can be drawn, and its countdown is one digit unless it rains" {
  picture = each(Picture.all)
  expect picture.setting_ticks <= 9 * ticks_per_second
  expect picture.pieces()
    .all(piece => piece.glaze.all(letter => palette.glaze(letter) is :numbered(_)))
}

test "the street shows the artist and their load" {
  expect Sight(busy_street(Shift.new(1))).text_at(Cell { x: 4, y: curb_row }) == "@8"
}

test "a cone's shelter is dotted" {
  sight = Sight(bare_street([Cone { cell: Cell { x: 10, y: 7 }, lane: 1 }]))
  expect sight.text_at(Cell { x: each(10, 18), y: each(6, 9) }) == " ·"
  expect sight.text_at(Cell { x: each(9, 19), y: 6 }) == "› "
  expect sight.text_at(Cell { x: each(9, 19), y: 7 }) == "  "
}

test "the dark tracks are on just the rows where wheels run, and lines are painted between lanes" {
  sight = Sight(bare_street([]))
  for y in 0..=curb_row {
    cell = Cell { x: 1, y }
    has_wheels = road.lanes.any(lane => Car { tail: 0, lane }.has_wheel_on(cell))
    expect (sight.background_at(cell) == palette.wheel_track) == has_wheels
    expect (sight.text_at(cell) == "› ") == has_wheels
    expect (sight.text_at(cell) == "━━") == (y is 5 | 10)
  }

  expect palette.wheel_track != palette.asphalt
}

// Walks up into the slow lane once that's clear, and puts a cone down there.
fn shift_with_cone() -> Shift {
  var shift = Shift.new(1)
  for _ in 0..20 { _ = shift.act(:step(:right)) }
  while shift.traffic.cars.any(car => car.is_in(road.slow_lane, 24, 24)) { _ = shift.tick() }
  for action in [Action.step(:up), :step(:up), :use_cone] { _ = shift.act(action) }
  shift
}

test "the artist turns orange just while they hide a cone" {
  var shift = shift_with_cone()
  expect Sight(busy_street(shift)).background_at(shift.artist.cell) == palette.orange
  _ = shift.act(:step(:down))
  expect Sight(busy_street(shift)).background_at(shift.artist.cell) != palette.orange
}

test "a merging car's indicators blink on the street" {
  var shift = shift_with_cone(), lit = 0, unlit = 0
  for _ in 0..400 {
    _ = shift.tick()
    car = shift.traffic.cars.first_where(
      each_car => each_car.offset > 0 and 0 <= each_car.tail < 40
    ) else continue
    corner = Cell { x: Column(car.tail), y: Row(car.top()) }
    pixels = Sight(busy_street(shift)).pixels_at(corner) else panic("a car is drawn there")
    if pixels.has(palette.yellow) { lit += 1 } else { unlit += 1 }
  }

  expect lit > 0 and unlit > 0
}

test "the closing view shows a picture as it was drawn, but for its lost tiles" {
  var potholes = Potholes.new([Hole { picture: :boat, lane: 1, corner: Cell { x: 20, y: 6 } }])
  for spot in copy potholes.spots { potholes.lay(spot.cell, Conditions {}) }
  expect potholes.tick([Car { tail: 19, lane: 1 }]) == 2
  let_set(edit potholes)

  sight = Sight(quiet_street(potholes))
  var lines = List<Text>()
  for y in 6..10 {
    for half in [0, 2] {
      var line = ""
      for x in 20..24 {
        glaze = sight.glaze_at(Cell { x, y }) else ['.'; 4]
        line.add(glaze[half..half + 2].utf8_lossy())
      }

      lines.push(line)
    }
  }

  expect lines.join("\n") == """
    ..strr..
    ..stws..
    sswtwwss
    swwtwwws
    ssstssss
    rrrrrrrr
    ..rrrr..
    ..bbbb..
    """
}

// A street where some holes are tiled all over, some in part and some not at all, and where a car
// has then driven down one lane.
fn worked_street(seed: u64) -> Potholes {
  var rng = random.new(seed)
  var potholes = Potholes.scattered(edit rng)
  for hole in copy potholes.holes {
    effort = rng.below(3)
    for spot in potholes.spots.filter(each_spot => each_spot.picture == hole.picture) {
      if rng.below(2) < effort { potholes.lay(spot.cell, Conditions {}) }
    }
  }

  lane = road.lanes[rng.below(3)]
  for tail in 0..road.length { _ = potholes.tick([Car { tail, lane }]) }
  let_set(edit potholes)
  potholes
}

test "the closing view shows just the tiles that survived, in their places and colors" (seed: u64) {
  potholes = worked_street(seed)
  survivors = potholes.spots.filter(spot => spot.tile is :permanent).map(spot => spot.cell)
  Sight(quiet_street(potholes)).expect_mosaics(potholes.holes, survivors)
}

test "a caption under each picture counts its survivors, or stars it if it's whole" (seed: u64) {
  potholes = worked_street(seed)
  lines = quiet_street(potholes).text().lines().map(line => line.pad_end(columns))
  for hole in potholes.holes {
    (name, size) = (hole.picture.name, hole.picture.pieces().size)
    survivors =
      potholes.spots.count(spot => spot.picture == hole.picture and spot.tile is :permanent)
    if survivors == 0 {
      expect not lines.any(line => line.contains(name))
      continue
    }

    caption: Text = if survivors == size { " ★ {name} " } else { " {name} {survivors}/{size} " }
    (before, after) = lines[[5, 10, 15][hole.lane]].cut_text(caption)
    expect after is not none
    middle = before.char_count() + caption.char_count() / 2
    expect middle == hole.corner.x * 2 + hole.picture.width()
  }
}
