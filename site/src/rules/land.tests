test "a map gives the soil and the sowing" {
  (land, sowing) = read_map("~#.\n#.~")
  expect (land.width, land.height()) == (3, 2)
  expect land.plots() == [1, 2, 3, 4]
  expect sowing == [false, true, false, true, false, false]
}

test "a step never crosses a hedge, or wraps around to the next row" {
  (land, _) = read_map("~#.\n#.~")
  expect compass.map(step => land.neighbor(2, step)) == [none, none, none, some(1)]
  expect compass.map(step => land.neighbor(3, step)) == [none, some(4), none, none]
}

expect compass.map(step => read_map(".~~.").0.next_soil(0, step)) == [none, some(3), none, none]
