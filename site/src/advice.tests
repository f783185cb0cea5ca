import test_tabs { BrowserTab, css, open_tab }
import ./playing/gestures { drag_over, point_at_plot, press_all, solve_kitchen_plot }
import ./playing/opening { open_field, visit_field }
import ./playing/pixels { drawn_field, drawn_rings, drawn_strip }
import ./playing/reading { caption, selected_sign }

with test_tabs

fn said(tab: BrowserTab) -> Text { tab.texts(css(".advice p")).join("") }

const first_hint_words =
  "The list 4 1 1 fits 1 way from A and 1 way from B. Both agree on the 4 ringed plots."

// This is the hint that H gives in a blank Kitchen Plot.
fn shows_first_hint(tab: BrowserTab) -> Bool {
  said(tab) == first_hint_words and drawn_rings(tab) == [(0, 0), (2, 0), (0, 1), (2, 1)]
}

fn shows_introduction(tab: BrowserTab) -> Bool {
  tab.is_visible(css(".introduction")) and said(tab) == "" and drawn_rings(tab) == []
}

test "a hint marks what both directions agree on, whichever start the player has noted" {
  tab = open_tab("/")
  tab.click(each("Sow", "Starts at A", "Starts at B"))
  tab.click("Hint")

  // From A the furrow is ####.#.#, and from B it's #.#.####.
  expect drawn_field(tab) == "#.#. #.#. .... ...."
  expect tab.texts(css(".advice")) == [first_hint_words]
}

test "a hint rings only the plots that it filled in, until the next move" {
  tab = open_tab("/")
  drag_over(tab, [(0, 0)])
  tab.click("Hint")
  expect drawn_rings(tab) == [(2, 0), (0, 1), (2, 1)]
  tab.click("Undo")
  expect drawn_field(tab) == "#... .... .... ...."
  expect drawn_rings(tab) == []
  expect tab.count(css(".advice")) == 0
}

test "a hint's words and rings go with an undo, and come back with a redo" {
  tab = open_tab("/")
  press_all(tab, "h ctrl+z")
  expect shows_introduction(tab)
  tab.press("ctrl+shift+z")
  expect shows_first_hint(tab) and not tab.is_visible(css(".introduction"))
}

test "a hint's words and rings outlast a noted start and a change of team, but not a mark" {
  tab = open_tab("/")
  press_all(tab, "h b t")
  expect shows_first_hint(tab)
  press_all(tab, "right s")
  expect drawn_field(tab) == "###. #.#. .... ...." and shows_introduction(tab)
}

test "a hint's words and rings wait in their field, until advice is given in another" {
  tab = open_tab("/")
  tab.press("h")
  visit_field(tab, "Goose Acre")
  expect shows_introduction(tab)
  visit_field(tab, "Kitchen Plot, half done")
  expect shows_first_hint(tab)
  visit_field(tab, "Goose Acre")
  tab.press("n")
  visit_field(tab, "Kitchen Plot, half done")
  expect shows_introduction(tab)
}

test "a hint counts a symmetric list's ways once, whichever start is noted" {
  tab = open_field("The Horseshoe")
  press_all(tab, "n b h")
  expect drawn_strip(tab) == ".##..#..#..##."
  expect said(tab)
    == "The list 3 2 2 3 reads the same from both ends, and fits 5 ways. They all agree on the 6 ringed plots."
}

test "after a mistake, a hint names the furrow and marks nothing" {
  tab = open_tab("/")
  drag_over(tab, [(2, 3), (3, 3)])
  drag_over(tab, [(0, 0)])
  tab.click("Hint")
  expect selected_sign(tab) == "4 1"
  expect tab.is_visible(
    "There’s a wrong mark in the furrow listed 4\u{a0}1. Find it before you go on."
  )
  expect drawn_field(tab) == "#... .... .... ..##"
  tab.click("Rub out wrong marks")
  expect drawn_field(tab) == "#... .... .... ..#."
}

test "a hint is about the selected furrow, if that has anything to give" {
  tab = open_tab("/")
  tab.click("North–south")
  tab.click("Hint")

  // The run of 5 starts at one of the first four plots, so it always covers the turn.
  expect drawn_field(tab) == ".... .... .... ##.."
  expect tab.texts(css(".advice"))
    == ["The list 5 1 fits 3 ways from A and 3 ways from B. They all agree on the 2 ringed plots."]
}

test "a hint in open country follows its furrow around two turns" {
  tab = open_field("Croft no. 1")
  tab.click("Hint")

  // From A the furrow is ##.#########, and from B it's #########.##.
  expect drawn_field(tab) == "~~##~~ ###.~~ ###.## ...... ~..... ~....."
  expect drawn_rings(tab)
    == [(2, 0), (3, 0), (0, 1), (1, 1), (2, 1), (0, 2), (1, 2), (2, 2), (4, 2), (5, 2)]
}

test "a wrong cross is a mistake too, and rubbing out takes every wrong mark but no right one" {
  tab = open_field("Goose Acre")
  drag_over(tab, [(0, 4), (2, 4)])
  tab.click("Cross off")
  drag_over(tab, [(2, 0), (3, 0)])
  tab.click("Hint")
  expect selected_sign(tab) == "2 3"
  expect drawn_field(tab) == "~.xx. ~.... ..... ..... ###~~"
  tab.click("Rub out wrong marks")
  expect drawn_field(tab) == "~.x.. ~.... ..... ..... #.#~~"
}

test "rubbing out is one move, and undoing it brings the report back" {
  tab = open_tab("/")
  press_all(tab, "x right s right s n")
  report = "There’s a wrong mark in the furrow listed 4 1 1. Find it before you go on."
  expect drawn_field(tab) == "x##. .... .... ...." and said(tab) == report
  tab.click("Rub out wrong marks")
  expect drawn_field(tab) == "..#. .... .... ...." and shows_introduction(tab)
  tab.click("Undo")
  expect drawn_field(tab) == "x##. .... .... ...." and said(tab) == report
}

test "a nudge selects the easiest furrow and marks nothing, and a hint then fills what it said" {
  tab = open_tab("/")
  tab.click("North–south furrow: 1 2 2, open")
  tab.click("Nudge")
  expect selected_sign(tab) == "4 1 1"
  expect tab.texts(css(".advice"))
    == ["Try the east–west furrow listed 4 1 1. It has 2 ways left, and 4 plots can be settled."]
  expect drawn_field(tab) == ".... .... .... ...." and drawn_rings(tab) == []
  expect tab.is_disabled("Undo")
  tab.click("Hint")
  expect drawn_strip(tab) == "#.#..#.#"
  tab.press("n")
  expect selected_sign(tab) == "5 1" and drawn_rings(tab) == []
  expect tab.texts(css(".advice"))
    == ["Try the north–south furrow listed 5 1. It has 2 ways left, and 4 plots can be settled."]
}

test "a nudge breaks a tie by end A, counts a symmetric list's ways once, and ignores a noted start" {
  (name, list, ways, plots) =
    each(("Crooked Lands", "6 2", 2, 7), ("The Horseshoe", "3 2 2 3", 5, 6))

  tab = open_field(name)
  for _ in 0..2 {
    tab.press("n")
    expect selected_sign(tab) == list
    expect tab.has_text(
      css(".advice"),
      "It has {ways} ways left, and {plots} plots can be settled.",
    )
    tab.press("b")
    tab.press("t")
  }
}

test "while a mark is wrong, a nudge and a small hint do what a hint does" {
  (is_cross, field) = each((true, "x... .... .... ...."), (false, "#... .... .... ...#"))
  screens = ["h", "n", "m"].map(press => {
    tab = open_tab("/", browser: press)
    if is_cross {
      press_all(tab, "t x")
    } else {
      for plot in [(3, 3), (0, 0)] { drag_over(tab, [plot]) }
    }

    tab.press(press)
    expect drawn_field(tab) == field
    expect said(tab).starts_with("There’s a wrong mark") and tab.is_visible("Rub out wrong marks")
    tab.screen()
  })

  expect screens[1] == screens[0] and screens[2] == screens[0]
}

test "there's no nudge in a field that has sprouted, though its bare plots are still blank" {
  tab = open_tab("/")
  solve_kitchen_plot(tab)
  tab.press("t")
  before = tab.screen()
  tab.press("n")
  expect tab.is_disabled("Nudge") and tab.screen() == before
}

test "a small hint marks and rings one plot, and goes on to the nudge's furrow when it runs out" {
  tab = open_tab("/")
  tab.click("North–south")
  tab.click("Small hint")
  expect drawn_strip(tab) == "...#...." and drawn_rings(tab) == [(0, 3)]
  expect said(tab) == "The list 5 1 fits 6 ways. The ringed plot is sown in all of them."
  tab.click("Small hint")
  expect drawn_strip(tab) == "...##..." and drawn_rings(tab) == [(1, 3)]
  tab.click("Small hint")
  expect selected_sign(tab) == "4 1 1" and drawn_strip(tab) == "#......."
  expect said(tab) == "The list 4 1 1 fits 2 ways. The ringed plot is sown in both."
  for last_row in ["##..", "#...", "...."] {
    tab.click("Undo")
    expect drawn_field(tab) == ".... .... .... {last_row}" and drawn_rings(tab) == []
  }
}

test "small hints cross off too, and the fifteenth sprouts the Kitchen Plot" {
  tab = open_tab("/")
  for _ in 0..8 { tab.press("m") }
  expect selected_sign(tab) == "5 1" and drawn_strip(tab) == "#####x.."
  expect said(tab) == "The list 5 1 fits 2 ways. The ringed plot is bare in both."
  for _ in 8..14 { tab.press("m") }
  expect tab.is_enabled("Small hint")
  tab.press("m")
  expect tab.is_visible("Kitchen Plot has sprouted!") and tab.is_disabled("Small hint")
}

test "a small hint begins at the noted start, and counts the ways that are shown" {
  tab = open_tab("/")
  press_all(tab, "w b m")
  expect drawn_strip(tab) == ".......#" and caption(tab) == "Way 1 of 1, from B"
  expect said(tab) == "The list 4 1 1 fits 1 way from B. The ringed plot is sown in that one."
  expect tab.texts(css(".start[aria-pressed=true]")) == ["Starts at B"]
}

test "a small hint sets aside a note that leaves no way, but keeps it" {
  tab = open_tab("/")
  press_all(tab, "t s . s b m")
  expect drawn_strip(tab) == "###....."
  expect said(tab) == "The list 5 1 fits 2 ways. The ringed plot is sown in both."
  expect tab.texts(css(".start[aria-pressed=true]")) == ["Starts at B"]
}

test "small hints mark only what both directions agree on, whichever start is noted" {
  tab = open_tab("/")
  tab.press(each("a", "b"))
  press_all(tab, "m m m m")
  expect drawn_strip(tab) == "#.#..#.#"
  tab.press("m")
  expect selected_sign(tab) == "5 1"
}

test "in the nudge's furrow, a small hint goes by that furrow's note" {
  tab = open_tab("/")
  press_all(tab, "b t m m m")
  expect selected_sign(tab) == "4 1 1" and drawn_strip(tab) == ".......#"
}

test "a small hint begins at the noted start of a symmetric list too, and is saved" {
  tab = open_field("The Horseshoe")
  tab.click("East–west furrow: 3 2 2 3, open")
  press_all(tab, "b m")
  expect drawn_strip(tab) == "............#."
  expect said(tab) == "The list 3 2 2 3 fits 5 ways. The ringed plot is sown in all of them."
  tab.press("m")
  expect drawn_strip(tab) == "...........##."
  tab.reload()
  tab.click("East–west furrow: 3 2 2 3, open")
  expect drawn_strip(tab) == "...........##."
}

test "a small hint leaves a furrow whose 4,004 ways agree on no plot" {
  tab = open_field("World's End")
  tab.click("North–south furrow: 1 2 1 1 2, open")
  tab.click("Small hint")
  expect selected_sign(tab) == "7 2 5" and drawn_strip(tab) == "#..............."
  expect said(tab) == "The list 7 2 5 fits 2 ways. The ringed plot is sown in both."
}

test "a small hint in the middle of a drag is a move of its own" {
  tab = open_tab("/")
  point_at_plot(tab, 3, 1)
  tab.pointer_down()
  tab.press("m")
  tab.pointer_up()
  expect drawn_field(tab) == "#... ...# .... ...."
  tab.click("Undo")
  expect drawn_field(tab) == "#... .... .... ...."
}
