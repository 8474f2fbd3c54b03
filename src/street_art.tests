import ./tile { Tile }

fn text_at(frame: Frame, x: Int, y: Int) -> Text {
  chars = frame.text().lines()[y].pad_end(columns).char_list()
  "{chars[x * 2]}{chars[x * 2 + 1]}"
}

test "each state of a tile looks different, even without color" {
  (tile, text) =
    each((Tile.bare, "░░"), (:wet(160), "~8"), (:wet(1), "~1"), (:ruined, "××"), (:permanent, "▀█"))
  var frame = Frame.new((columns, rows))
  draw_spot(edit frame, Spot {
    cell: Cell { x: 3, y: 2 },
    picture: :cat,
    glaze: ['r', 'b', 'g', 'b'],
    tile,
  })

  expect text_at(frame, 3, 2) == text
}

test "every picture can be drawn, and its countdown is one digit" {
  picture = each(Picture.all)
  expect picture.setting_ticks <= 9 * ticks_per_second
  expect picture.pieces()
    .all(piece => piece.glaze.all(letter => palette.glaze(letter) is :numbered(_)))
}

test "the street shows the artist and their load" {
  expect text_at(busy_street(Shift.new(1)), 4, curb_row) == "@8"
}

test "a cone's shelter is dotted" {
  frame = bare_street([Cone { cell: Cell { x: 10, y: 7 }, lane: 1 }])
  expect text_at(frame, each(10, 18), each(6, 9)) == " ·"
  expect text_at(frame, each(9, 19), 6) == "  "
}
