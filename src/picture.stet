// The pictures that potholes are filled with. Each tile carries two pixels by two of its picture.
import ./tile { SettingTicks }

// A deeper hole has more mortar in it, and takes longer to set.
pub table Picture | setting_ticks: SettingTicks {
  fish            | 100
  melon           | 100
  eye             | 100
  bee             | 100
  duck            | 120
  rainbow         | 120
  heart           | 140
  tulip           | 140
  boat            | 140
  moon            | 140
  cat             | 160
  toadstool       | 160
}

// A letter for the color of each pixel: top left, top right, bottom left and bottom right.
pub type Glaze = [u8; 4]

// The tile that goes in this column and row of its picture.
pub data Piece { column: Int, row: Int, glaze: Glaze }

// The width and height are in tiles.
pub fn Picture.width(self) -> Int { @art()[0].size / 2 }
pub fn Picture.height(self) -> Int { @art().size / 2 }

// A narrow picture fits between a car's wheels.
pub fn Picture.is_narrow(self) -> Bool { @height() <= 2 }

pub fn Picture.pieces(self) -> List<Piece> {
  art = @art()
  var pieces = List<Piece>()
  for row in 0..@height() {
    (upper, lower) = (art[row * 2], art[row * 2 + 1])
    for column in 0..@width() {
      x = column * 2
      glaze = [upper[x], upper[x + 1], lower[x], lower[x + 1]]
      if glaze[0] != '.' { pieces.push(Piece { column, row, glaze }) }
    }
  }

  pieces
}

// Dots are sound asphalt. The letters are red, pink, orange, yellow, green, dark green (G), blue,
// sky, navy, violet, tan, white and black (k).
fn Picture.art(self) -> List<Str> {
  drawing = match self {
    :fish => """
      obbowoob
      ooowooko
      ooowoooo
      obbowoob
      """
    :melon => """
      rrkrrkrr
      wrrrrrrw
      gwrrkrwg
      ggwwwwgg
      """
    :eye => """
      vvwsswvv
      wwskksww
      wwskksww
      vvwsswvv
      """
    :bee => """
      bbwwwbbb
      bykykyyb
      kykykyky
      bykykyyb
      """
    :duck => """
      ssssyyss
      ssssykoo
      ysssyyss
      yyyyyyss
      syooyyss
      bbbbbbbb
      """
    :rainbow => """
      ..ssssss..
      ..rrrrrr..
      sryyyyyyrs
      ryyggggyyr
      rygbbbbgyr
      rygbssbgyr
      """
    :heart => """
      wrrwwrrw
      rprrrrrr
      rprrrrrr
      rrrrrrrr
      wrrrrrrw
      wwrrrrww
      ..wrrw..
      ..wwww..
      """
    :tulip => """
      srsrrsrs
      srrrrrrs
      srprrrrs
      ssrrrrss
      gssGGssg
      ggsGGsgg
      ..gGGg..
      ..sGGs..
      """
    :boat => """
      ..strr..
      ..stws..
      sswtwwss
      swwtwwws
      ssstssss
      rrrrrrrr
      brrrrrrb
      bbbbbbbb
      """
    :moon => """
      ..yyyn..
      ..yynn..
      yyynnnwn
      yyynnnnn
      yyynnwnn
      yyyynnny
      ..yyyy..
      ..yyyn..
      """
    :cat => """
      ovvvvvvo
      oovvvvoo
      oooooooo
      okooooko
      oooppooo
      voowwoov
      ..oooo..
      ..ssss..
      """
    :toadstool => """
      GGrrrrGG
      GrwrrwrG
      rrrrrrrr
      rwrrwrrw
      GGGwwGGG
      GGGwwGGG
      ..wwww..
      ..gggg..
      """
  }

  drawing.lines()
}
