import test_tabs { css, open_tab }
import ./playing/gestures { drag_along_strip, point_in_strip }
import ./playing/pixels { drawn_strip }
import ./playing/reading { selected_sign }

with test_tabs

test "each furrow of the first field has its list on a sign" {
  tab = open_tab("/")
  expect tab.texts(css(".sign")) == ["4 1 1", "4 1", "5 1", "1 2 2"]
}

test "the README's first furrow goes as it says" {
  tab = open_tab("/")
  expect selected_sign(tab) == "4 1 1"
  for plot in [1, 3, 6, 8] { drag_along_strip(tab, plot - 1, plot - 1) }
  expect drawn_strip(tab) == "#.#..#.#"
  point_in_strip(tab, 3)
  tab.right_click(css("#strip"))
  expect drawn_strip(tab) == "#.#x.#.#"
  drag_along_strip(tab, 4, 7)
  expect drawn_strip(tab) == "#.#x####" and tab.texts(css(".sign.matched")) == ["4 1 1"]

  // Plots 6, 3 and 4 follow one another in the 1 2 2.
  tab.click("North–south furrow: 1 2 2, open")
  expect drawn_strip(tab) == "..##x#.."
}

test "the help lists the keys, which do nothing while it's open" {
  tab = open_tab("/")
  tab.click("How to play")
  expect tab.is_visible("Change team")
  tab.press("s")
  tab.press("escape")
  expect not tab.is_visible("Change team")
  expect tab.is_disabled("Undo")
}

test "the help explains the nudge, the small hint and the ways, and lists their keys" {
  tab = open_tab("/")
  tab.click("How to play")
  for topic in ["A nudge", "A small hint", "Show ways", "Sow this way"] {
    expect tab.texts(css(".rules strong")).has(topic)
  }

  for label in ["Nudge", "Small hint", "Show ways", "Previous way", "Next way", "Sow this way"] {
    expect tab.has_text(css("div.keys"), label)
  }
}

test "the help says what two fingers do" {
  tab = open_tab("/")
  tab.click("How to play")
  expect tab.has_text(css(".rules"), "Two fingers pinch to zoom")
}

test "the page survives being clicked at random" {
  set_time_limit(120s)
  tab = open_tab("/")
  tab.set_frame_rate(4)
  tab.run_random_steps(60)
}

test "the help lists the keys for someone who has zoomed in" {
  tab = open_tab("/")
  tab.resize(640, 400, pixel_ratio: 2.0)
  tab.click("How to play")
  expect tab.is_visible("Change team")
}
