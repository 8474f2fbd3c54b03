test "each notice says its own reason, and fits on the screen" {
  (notice, words) = each(
    (Notice.out_of_tiles, "out of tiles"),
    (:cannot_lay(:no_hole), "in a pothole"),
    (:cannot_lay(:already_tiled), "here already"),
    (:cannot_cone(:none_left), "three cones"),
    (:cannot_cone(:not_in_lane), "inside a lane"),
    (:cannot_cone(:last_open_lane), "stays open"),
    (:cannot_cone(:in_the_way), "A car"),
    (:near_miss, "dive"),
    (:tile_ruined, "wet work"),
    (:picture_whole, "is whole"),
  )

  expect notice_text(notice).contains(words) and notice_text(notice).char_count() <= columns
}

test "rush hour is announced when a minute is left" {
  var app = App.new(1)
  for _ in 0..3599 { app.tick() }
  expect not at_work(app).text().contains("Rush hour")
  app.tick()
  expect at_work(app).text().contains("Rush hour  1:00")
}

test "the potholes win only if no picture is whole" {
  whole = each(0..=9)
  expect review(whole).contains("potholes win") == (whole == 0)
}
