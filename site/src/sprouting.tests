import test_tabs { BrowserTab, css, open_tab, wait }
import ./draw/geometry { Point }
import ./playing/frames { field_pixel }
import ./playing/gestures { drag_over, solve_kitchen_plot }
import ./playing/pixels { drawn_field, hex_at }

with test_tabs

const good_news = "Kitchen Plot has sprouted!"
const heart_color = "#d7f0bb"

// A plot counts as a cabbage once it has a pale heart. A seedling's leaves may miss its middle.
fn drawn_cabbages(tab: BrowserTab) -> Text {
  List
    .filled_by(4, row => {
      List
        .filled_by(4, column => {
          heart = field_pixel(tab, column, row, within: Point(0.49, 0.48))
          if hex_at(tab, "#field", heart) == heart_color { "@" } else { "." }
        })
        .join("")
    })
    .join(" ")
}

test "a solved field sprouts behind the oxen, which set out from where each list was written" {
  tab = open_tab("/")
  tab.set_frame_rate(5)
  solve_kitchen_plot(tab)
  expect tab.is_visible(good_news)

  // Both east–west lists read from end B, which is in the lower row of each furrow.
  wait(3.3s)
  expect drawn_cabbages(tab) == ".... @@@@ .... @@@."
  expect tab.texts(css(".start[aria-pressed=true]")) == ["Starts at B"]
  wait(4s)
  expect drawn_cabbages(tab) == "@.@. @@@@ @..@ @@@."
}

test "the crop comes up at once for someone who wants less motion" {
  tab = open_tab("/")
  tab.set_reduced_motion(true)
  solve_kitchen_plot(tab)
  wait(50ms)
  expect drawn_cabbages(tab) == "@.@. @@@@ @..@ @@@."
}

test "a field doesn't sprout when only one team's lists match" {
  tab = open_tab("/")
  drag_over(tab, [(0, 0), (0, 3), (2, 3)])
  drag_over(tab, [(1, 1), (3, 1)])
  drag_over(tab, [(2, 0), (2, 2)])
  expect tab.texts(css(".sign.east_west.matched")) == ["4 1 1", "4 1"]
  expect not tab.is_visible(good_news)
}

test "a stray click doesn't spoil the crop, but the last move can be undone" {
  tab = open_tab("/")
  solve_kitchen_plot(tab)
  drag_over(tab, [(1, 0)])
  expect tab.is_visible(good_news) and tab.is_disabled("Hint")
  tab.click("Undo")
  expect not tab.is_visible(good_news)
  expect drawn_field(tab) == "#... #### #..# ###."
}

test "a field that's solved again sprouts again" {
  tab = open_tab("/")
  tab.set_frame_rate(5)
  solve_kitchen_plot(tab)
  wait(13s)
  tab.click("Undo")
  tab.click("Redo")
  wait(500ms)
  expect drawn_cabbages(tab) == ".... .... .... ...."
  wait(7s)
  expect drawn_cabbages(tab) == "@.@. @@@@ @..@ @@@."
}
