test "a picture is a rectangle of whole tiles that fits in a lane" {
  picture = each(Picture.all)
  expect 2 <= picture.height() <= 4 and picture.art().size == picture.height() * 2
  expect picture.art().all(line => line.size == picture.width() * 2)
}

test "the pieces hold every pixel of the picture, and no asphalt" {
  picture = each(Picture.all)
  pixels = picture.art().sum(line => line.bytes.count(pixel => pixel != '.'))
  expect picture.pieces().size * 4 == pixels
  expect picture.pieces().all(piece => not piece.glaze.has('.'))
}

test "a piece knows its place in the picture" {
  expect Picture.heart.pieces().size == 14
  expect Picture.heart.pieces()[0] == Piece { column: 0, row: 0, glaze: ['w', 'r', 'r', 'p'] }
  expect Picture.heart.pieces()[12] == Piece { column: 1, row: 3, glaze: ['w', 'r', 'w', 'w'] }
}

test "each piece carries the four pixels of its place, the right way up" {
  picture = each(Picture.all)
  for piece in picture.pieces() {
    (x, y) = (piece.column * 2, piece.row * 2)
    expect piece.glaze[..2] == picture.art()[y].bytes[x..x + 2]
    expect piece.glaze[2..] == picture.art()[y + 1].bytes[x..x + 2]
  }
}

expect 100 <= each(Picture.all).setting_ticks <= 160
