import json
import test_tabs { css, open_tab, wait }
import ./draw/geometry { Point }
import ./playing/frames { field_pixel }
import ./playing/gestures { drag_over, point_at_plot }
import ./playing/opening { first_places, open_field }
import ./playing/pixels { drawn_field, hex_at }
import ./playing/reading { selected_sign }
import ./rules/diary { Diary }
import ./rules/helpers { map_of }
import ./rules/work { Work }

with test_tabs

const muzzle_color = "#dd9f8f"
const water_color = "#6fb1c4"

test "a sign selects its furrow, and a click in the field keeps to the same team" {
  tab = open_tab("/")
  expect selected_sign(tab) == "4 1 1"
  tab.click("North–south furrow: 1 2 2, open")
  expect selected_sign(tab) == "1 2 2"
  drag_over(tab, [(0, 3)])
  expect selected_sign(tab) == "5 1"
  tab.click("East–west")
  expect selected_sign(tab) == "4 1"
}

test "pointing at a plot picks out the other team's furrow through it" {
  tab = open_tab("/")
  expect tab.texts(css(".sign.crossing")) == ["5 1"]
  point_at_plot(tab, 3, 2)
  expect tab.texts(css(".sign.crossing")) == ["1 2 2"]
}

test "a sign is ticked when its furrow matches from either end, and flagged when it can't" {
  tab = open_tab("/")
  drag_over(tab, [(3, 2)])
  drag_over(tab, [(0, 2), (0, 3), (2, 3)])
  expect tab.texts(css(".sign.matched")) == ["4 1"]
  expect tab.texts(css(".sign.impossible")) == []
  drag_over(tab, [(3, 3)])
  expect tab.texts(css(".sign.matched")) == []
  expect tab.texts(css(".sign.impossible")) == ["4 1"]
}

test "an ox takes the place of the letter at the end that's been noted" {
  tab = open_tab("/")
  tab.click("Starts at B")
  wait(50ms)

  // End B is at the west of row 1, and the ox's muzzle reaches just into that plot.
  rows_with_an_ox = [0, 1, 2, 3].filter(row => {
    muzzle = field_pixel(tab, 0, row).toward(field_pixel(tab, -1, row), 0.364)
    hex_at(tab, "#field", muzzle) == muzzle_color
  })

  expect rows_with_an_ox == [1]
}

test "every field draws its marks where its map has them, and sprouts when the last is sown" {
  set_time_limit(120s)
  place = each(first_places())
  puzzle = place.puzzle()
  last = puzzle.sowing.find_last_where(is_sown => is_sown) else panic("something is sown")
  var work = Work(puzzle), diary = Diary {}
  for plot in puzzle.land.plots() {
    if plot != last {
      work.marks[plot] = if puzzle.sowing[plot] { :sown } else { :bare }
    }
  }

  diary.works[place.title()] = work
  tab = open_field(place.title())
  tab.store(:local, "diary", json.encode(diary))
  crossed_off = map_of(puzzle).replace(".", "x")
  (before, after) = crossed_off.cut_last('#')
  expect drawn_field(tab) == "{before}.{after else ""}"
  expect tab.count(css(".sign.open")) == 2
  drag_over(tab, [(puzzle.land.column(last), puzzle.land.row(last))])
  expect tab.is_visible("{place.title()} has sprouted!")
}

test "a hollow with soil all around is a pond, and one that's open to the pasture isn't" {
  (name, column, row, is_pond) = each(
    ("Dewpond Field", 3, 3, true),
    ("Hungry Hill", 4, 4, true),
    ("Sweetheart Leys", 4, 1, false),
  )

  tab = open_field(name)
  wait(50ms)
  middle = field_pixel(tab, column, row, within: Point(1.0, 1.0))
  expect (hex_at(tab, "#scenery", middle) == water_color) == is_pond
}

test "the sign of a furrow behind a pond stands on its own side, in line with its passes" {
  (label, column, row) =
    each(("East–west furrow: 3 2, open", 11, 5), ("North–south furrow: 2 5, open", 5, 11))

  tab = open_field("Hungry Hill")
  pixel = field_pixel(tab, column, row, within: Point(0.0, 0.0))
  (field, sign) = (tab.bounding_box(css("#field")), tab.bounding_box(label))
  expect sign.x < field.x + pixel.x < sign.x + sign.width
  expect sign.y < field.y + pixel.y < sign.y + sign.height
}
