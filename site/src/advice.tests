import test_tabs { css, open_tab }
import ./playing {
  drag_over, drawn_field, drawn_rings, drawn_strip, open_field, selected_sign, solve_kitchen_plot,
}

with test_tabs

test "a hint marks what both directions agree on, whichever start the player has noted" {
  tab = open_tab("/")
  tab.click(each("Sow", "Starts at A", "Starts at B"))
  tab.click("Hint")

  // From A the furrow is ####.#.#, and from B it's #.#.####.
  expect drawn_field(tab) == "#.#. #.#. .... ...."
  expect tab.texts(css(".advice"))
    == ["The list 4 1 1 fits 1 way from A and 1 way from B. Both agree on the 4 ringed plots."]
}

test "a hint rings only the plots that it filled in, until the next move" {
  tab = open_tab("/")
  drag_over(tab, [(0, 0)])
  tab.click("Hint")
  expect drawn_rings(tab) == [(2, 0), (0, 1), (2, 1)]
  tab.click("Undo")
  expect drawn_field(tab) == "#... .... .... ...."
  expect drawn_rings(tab) == []
  expect tab.count(css(".advice")) == 0
}

test "after a mistake, a hint names the furrow and marks nothing" {
  tab = open_tab("/")
  drag_over(tab, [(2, 3), (3, 3)])
  drag_over(tab, [(0, 0)])
  tab.click("Hint")
  expect selected_sign(tab) == "4 1"
  expect tab.is_visible(
    "There’s a wrong mark in the furrow listed 4\u{a0}1. Find it before you go on."
  )
  expect drawn_field(tab) == "#... .... .... ..##"
  tab.click("Rub out wrong marks")
  expect drawn_field(tab) == "#... .... .... ..#."
}

test "a hint is about the selected furrow, if that has anything to give" {
  tab = open_tab("/")
  tab.click("North–south")
  tab.click("Hint")

  // The run of 5 starts at one of the first four plots, so it always covers the turn.
  expect drawn_field(tab) == ".... .... .... ##.."
  expect tab.texts(css(".advice"))
    == ["The list 5 1 fits 3 ways from A and 3 ways from B. They all agree on the 2 ringed plots."]
}

test "a hint in open country follows its furrow around two turns" {
  tab = open_field("Croft no. 1")
  tab.click("Hint")

  // From A the furrow is ##.#########, and from B it's #########.##.
  expect drawn_field(tab) == "~~##~~ ###.~~ ###.## ...... ~..... ~....."
  expect drawn_rings(tab)
    == [(2, 0), (3, 0), (0, 1), (1, 1), (2, 1), (0, 2), (1, 2), (2, 2), (4, 2), (5, 2)]
}

test "a wrong cross is a mistake too, and rubbing out takes every wrong mark but no right one" {
  tab = open_field("Goose Acre")
  drag_over(tab, [(0, 4), (2, 4)])
  tab.click("Cross off")
  drag_over(tab, [(2, 0), (3, 0)])
  tab.click("Hint")
  expect selected_sign(tab) == "2 3"
  expect drawn_field(tab) == "~.xx. ~.... ..... ..... ###~~"
  tab.click("Rub out wrong marks")
  expect drawn_field(tab) == "~.x.. ~.... ..... ..... #.#~~"
}

test "a nudge selects the easiest furrow and marks nothing, and a hint then fills what it said" {
  tab = open_tab("/")
  tab.click("North–south furrow: 1 2 2, open")
  tab.click("Nudge")
  expect selected_sign(tab) == "4 1 1"
  expect tab.texts(css(".advice"))
    == ["Try the east–west furrow listed 4 1 1. It has 2 ways left, and 4 plots can be settled."]
  expect drawn_field(tab) == ".... .... .... ...." and drawn_rings(tab) == []
  expect tab.is_disabled("Undo")
  tab.click("Hint")
  expect drawn_strip(tab) == "#.#..#.#"
  tab.press("n")
  expect selected_sign(tab) == "5 1" and drawn_rings(tab) == []
  expect tab.texts(css(".advice"))
    == ["Try the north–south furrow listed 5 1. It has 2 ways left, and 4 plots can be settled."]
}

test "a nudge breaks a tie by end A, counts a symmetric list's ways once, and ignores a noted start" {
  (name, list, ways, plots) =
    each(("Crooked Lands", "6 2", 2, 7), ("The Horseshoe", "3 2 2 3", 5, 6))

  tab = open_field(name)
  for _ in 0..2 {
    tab.press("n")
    expect selected_sign(tab) == list
    expect tab.has_text(
      css(".advice"),
      "It has {ways} ways left, and {plots} plots can be settled.",
    )
    tab.press("b")
    tab.press("t")
  }
}

test "while a mark is wrong, a nudge does what a hint does" {
  screens = ["n", "h"].map(press => {
    tab = open_tab("/", browser: press)
    drag_over(tab, [(3, 3)])
    drag_over(tab, [(0, 0)])
    tab.press(press)
    expect tab.is_visible("Rub out wrong marks")
    tab.screen()
  })

  expect screens[0] == screens[1]
}

test "there's no nudge in a field that has sprouted, though its bare plots are still blank" {
  tab = open_tab("/")
  solve_kitchen_plot(tab)
  tab.press("t")
  before = tab.screen()
  tab.press("n")
  expect tab.is_disabled("Nudge") and tab.screen() == before
}
