import test_tabs { BrowserTab, css, open_tab, wait }
import ./draw/geometry { Point }
import ./playing/frames { field_frame, shown_furrow, shown_puzzle, strip_frame }
import ./playing/gestures {
  drag_along_strip, drag_over, point_at_plot, press_all, solve_kitchen_plot,
}
import ./playing/opening { open_field, visit_field }
import ./playing/pixels { drawn_field, drawn_rulers, drawn_strip, hex_at, ruler_levels }
import ./playing/reading { caption }

with test_tabs

// Opens the Kitchen Plot, and shows the ways of its north–south 5 1.
fn show_five_one() -> BrowserTab {
  tab = open_tab("/")
  tab.press("t")
  tab.click("Show ways")
  tab
}

// The way's plots, as a screen reader is told them.
fn spoken_way(tab: BrowserTab) -> Text {
  spoken = tab.texts(css(".ways [aria-live] .sr-only")).join("").replace("From A to B: ", "")
  spoken.replace("sown", "#").replace("bare", "x").replace(", ", "")
}

// The way that's drawn along the selected furrow, which has to be the same in the strip and the
// field. It's read from the edge of each bed, where a mark doesn't reach.
fn drawn_way(tab: BrowserTab) -> Text {
  wait(50ms)
  (land, furrow) = (shown_puzzle(tab).land, shown_furrow(tab))
  (strip, field) = (strip_frame(tab), field_frame(tab))
  var picture = ""
  for at, plot in furrow.plots {
    has_bed = is_violet(tab, "#strip", strip.pixel(at, 0, within: Point(0.5, 0.16)))
    edge = if furrow.team == :east_west { Point(0.5, 0.16) } else { Point(0.16, 0.5) }
    (column, row) = (land.column(plot), land.row(plot))

    // At a turn, a sown run covers one of the two sides.
    expect has_bed == [edge, Point(1.0 - edge.x, 1.0 - edge.y)].any(side => {
      is_violet(tab, "#field", field.pixel(column, row, within: side))
    })

    picture.add(if has_bed { "#" } else { "x" })
  }

  picture
}

// A's row and then B's, in a strip that's wide enough for its smallest lettering. An end that's
// ruled out has no plots in its row.
fn drawn_rows(tab: BrowserTab) -> List<Text> {
  wait(50ms)
  (length, frame) = (shown_furrow(tab).plots.size, strip_frame(tab))
  ruler_levels.map(y => {
    if hex_at(tab, "#strip", frame.pixel(0, 0, within: Point(0.2, y))) == "#000000" { return "" }
    List
      .filled_by(length, at => {
        if is_violet(tab, "#strip", frame.pixel(at, 0, within: Point(0.2, y))) { return "#" }
        if is_violet(tab, "#strip", frame.pixel(at, 0, within: Point(0.5, y))) { "x" } else { "." }
      })
      .join("")
  })
}

// The other team's dotted path may tint it.
fn is_violet(tab: BrowserTab, canvas: Str, pixel: Point) -> Bool {
  color = tab.color_at(css(canvas), pixel.x, pixel.y)
  color.a > 127 and color.b > color.g + 40 and color.r > color.g
}

// The caption, and the way that goes with it.
fn shown(tab: BrowserTab) -> Text { "{caption(tab)}: {spoken_way(tab)}" }

test "stepping goes through the ways from A and then from B, and wraps around" {
  tab = show_five_one()
  for way in [
    "Way 1 of 6, from A: #####x#x", "Way 2 of 6, from A: #####xx#", "Way 3 of 6, from A: x#####x#",
    "Way 4 of 6, from B: x#x#####", "Way 5 of 6, from B: #xx#####", "Way 6 of 6, from B: #x#####x",
  ] {
    expect shown(tab) == way
    tab.click("Next way")
  }

  expect caption(tab) == "Way 1 of 6, from A"
  tab.click("Previous way")
  expect caption(tab) == "Way 6 of 6, from B"
}

test "a noted start narrows the ways, and if it leaves none, the caption counts the other end's" {
  tab = show_five_one()
  press_all(tab, "] ] b")
  expect shown(tab) == "Way 1 of 3, from B: x#x#####"
  drag_along_strip(tab, 0, 1)
  press_all(tab, "] [ p")
  expect shown(tab) == "No way from B, but 2 are left from A: "
  expect tab.is_disabled("Next way") and tab.is_disabled("Previous way")
  expect tab.is_disabled("Sow this way") and drawn_strip(tab) == "##......"
  tab.press("b")
  expect shown(tab) == "Way 1 of 2, from A: #####x#x"
}

test "the ways follow a wrong mark, with no word of it until a nudge" {
  tab = show_five_one()
  tab.press("x")
  expect shown(tab) == "Way 1 of 2, from A: x#####x#"
  tab.press("]")
  expect shown(tab) == "Way 2 of 2, from B: x#x#####"
  expect tab.count(css(".advice")) == 0
  tab.press("n")
  expect tab.is_visible("Rub out wrong marks")
  press_all(tab, "t . . . x")
  expect shown(tab) == "No way fits these marks: "
  tab.press("a")
  expect caption(tab) == "No way fits these marks"
}

test "a list that reads the same from both ends keeps its ways when a start is noted" {
  tab = open_field("The Horseshoe")
  for presses in ["n w", "] b"] {
    press_all(tab, presses)
    expect shown(tab) == "Way 1 of 5, from either end: ###x##x##x###x"
  }
}

test "the last of thousands of ways is one step back from the first" {
  tab = open_field("World's End")
  tab.click("North–south furrow: 1 2 1 1 2, open")
  press_all(tab, "w [")
  expect shown(tab) == "Way 4,004 of 4,004, from B: ##x#x#x##x#xxxxxxxxx"
}

test "a change of furrow, marks or note goes back to way 1, and stays there if it's taken back" {
  tab = show_five_one()
  for (change, back) in [("t", "t"), ("n", "t"), ("s", "ctrl+z"), ("a", "a"), ("w w", "")] {
    press_all(tab, "] {change}")
    expect caption(tab).starts_with("Way 1 of")
    press_all(tab, back)
    expect caption(tab) == "Way 1 of 6, from A"
  }

  press_all(tab, "] . down right")
  expect caption(tab) == "Way 2 of 6, from A"
}

test "another tab's move goes back to way 1 just if it's in this furrow, even while this one is hidden" {
  (tab, other) = (show_five_one(), open_tab("/"))
  tab.press("]")
  drag_over(other, [(3, 1)])
  other.press("a")
  expect caption(tab) == "Way 2 of 6, from A" and caption(other) == ""
  press_all(other, "left left t")
  for presses in ["s s", "b b"] {
    tab.hide()
    press_all(other, presses)
    tab.show()
    expect caption(tab) == "Way 1 of 6, from A"
    tab.press("]")
  }
}

test "it goes off with its key, a change of field or a reload" {
  tab = show_five_one()
  expect tab.attribute("Show ways", "aria-pressed") == "true"
  match each(0, 1, 2) {
    0 => tab.press("w")
    1 => tab.reload()
    else => {
      visit_field(tab, "Goose Acre")
      expect caption(tab) == ""
      visit_field(tab, "Kitchen Plot")
    }
  }

  expect shown(tab) == ": " and tab.attribute("Show ways", "aria-pressed") == "false"
}

test "it's unavailable in a sprouted field, and is as it was after an undo" {
  tab = show_five_one()
  solve_kitchen_plot(tab)
  expect shown(tab) == ": " and tab.is_disabled("Show ways") and tab.is_disabled("Next way")
  press_all(tab, "w ] ctrl+z")
  expect caption(tab) == "Way 1 of 1, from A"
}

test "nudging, showing and stepping leave the work, Undo and Redo alone" {
  tab = open_tab("/")
  tab.press(each("s", "x"))  // The cross is a wrong mark.
  earlier = tab.stored(:local, "diary")
  tab.press("b")
  later = tab.stored(:local, "diary")
  tab.press("ctrl+z")
  for press in "n w ] ] [ n w".words() {
    tab.press(press)
    expect tab.stored(:local, "diary") == earlier
  }

  tab.press("ctrl+shift+z")
  expect tab.stored(:local, "diary") == later and tab.is_disabled("Redo")
  press_all(tab, "ctrl+z ctrl+z")
  expect tab.is_disabled("Undo") and tab.is_disabled("Start over")
}

test "the way is drawn in the strip and around the turn in the field, and isn't drawn as marks" {
  tab = show_five_one()
  expect drawn_way(tab) == "#####x#x"
  tab.press("[")
  expect drawn_way(tab) == "#x#####x"
  expect drawn_strip(tab) == "........" and drawn_field(tab) == ".... .... .... ...."
  tab.press("w")
  expect drawn_way(tab) == "xxxxxxxx"
}

test "the way hides no mark, and isn't drawn once none is left" {
  tab = show_five_one()
  press_all(tab, "x . . s")
  expect drawn_way(tab) == "x#####x#"
  expect drawn_strip(tab) == "x.#....." and drawn_field(tab) == "x... .... #... ...."
  press_all(tab, ". x")
  expect drawn_way(tab) == "xxxxxxxx"
}

test "each end's row shows what its ways agree on, whichever start is noted" {
  tab = show_five_one()
  for press in ["]", "b"] {
    tab.press(press)
    expect drawn_rows(tab) == [".####...", "...####."]
  }

  drag_along_strip(tab, 0, 1)
  expect drawn_rows(tab) == ["#####x..", ""] and drawn_way(tab) == "xxxxxxxx"
  expect tab.texts(css(".strip-canvas p")) == [
    "In all the ways from A: sown, sown, sown, sown, sown, bare, undecided, undecided",
    "B is ruled out",
  ]
}

test "both rows are ruled out when no way fits" {
  tab = show_five_one()
  press_all(tab, "x . . . x")
  expect drawn_rows(tab) == ["", ""]
  expect tab.texts(css(".strip-canvas p")) == ["A is ruled out", "B is ruled out"]
}

test "a symmetric list has two rows alike, which give way to the rulers again" {
  tab = open_field("The Horseshoe")
  press_all(tab, "n w b")
  expect drawn_rows(tab) == [".##..#..#..##.", ".##..#..#..##."]
  expect drawn_way(tab) == "###x##x##x###x"
  press_all(tab, "b w")
  expect drawn_rulers(tab) == ["###.##.##.###.", ".###.##.##.###"]
}

test "sowing a way is one move, which is saved and can be undone, even if it's wrong" {
  tab = show_five_one()
  press_all(tab, "] ] ]")
  tab.click("Sow this way")
  expect drawn_strip(tab) == "x#x#####" and drawn_field(tab) == "x#.. ##.. x#.. ##.."
  expect caption(tab) == "Way 1 of 1, from B"
  press_all(tab, "p ctrl+z")  // With no blank left, there's no second move to undo.
  expect drawn_field(tab) == ".... .... .... ...." and tab.is_disabled("Undo")
  expect caption(tab) == "Way 1 of 6, from A"
  tab.click("Redo")
  tab.reload()
  expect drawn_field(tab) == "x#.. ##.. x#.. ##.."
}

test "sowing ways can solve the field, and then none is drawn" {
  tab = show_five_one()
  tab.press("p")
  tab.click("North–south furrow: 1 2 2, open")
  expect drawn_way(tab) == "#x##x##x"
  tab.press("p")
  expect tab.is_visible("Kitchen Plot has sprouted!") and tab.is_disabled("Sow this way")
  expect drawn_way(tab) == "xxxxxxxx"
}

test "no way can be sown while Show ways is off" {
  tab = open_tab("/")
  tab.press("p")
  expect tab.is_disabled("Sow this way") and tab.is_disabled("Start over")
}

test "the keys still work after the button that has the focus becomes unavailable" {
  tab = show_five_one()
  tab.click("Next way")
  press_all(tab, "w w [")
  expect caption(tab) == "Way 6 of 6, from B"
}

test "the ways follow a drag that's under way, and stepping doesn't end the drag" {
  tab = show_five_one()
  tab.press("]")
  point_at_plot(tab, 0, 0)
  tab.pointer_down()
  expect caption(tab) == "Way 1 of 4, from A"
  tab.press("]")
  expect caption(tab) == "Way 2 of 4, from A" and tab.is_disabled("Undo")
  point_at_plot(tab, 0, 1)
  tab.pointer_up()
  expect caption(tab) == "Way 1 of 2, from A" and drawn_strip(tab) == "##......"
}
