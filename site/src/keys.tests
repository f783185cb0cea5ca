import test_tabs { BrowserTab, css, open_tab }
import ./playing/gestures { point_at_plot, press_all, solve_kitchen_plot }
import ./playing/opening { open_field }
import ./playing/pixels { drawn_field }
import ./playing/reading { caption, selected_sign }

with test_tabs

test "the arrows stop at the hedge, and S and X mark the cursor's plot" {
  tab = open_tab("/")
  press_all(tab, "left up s right x down s s down s")
  expect drawn_field(tab) == "#x.. .... .#.. ...."
  expect tab.texts(css(".pasture p")) == ["Row 3, column 2: sown"]
}

test "a step along the furrow follows it around the turn" {
  tab = open_tab("/")
  press_all(tab, ", . . . . . s t b")
  expect drawn_field(tab) == ".... ..#. .... ...."
  expect selected_sign(tab) == "1 2 2"
  expect tab.texts(css(".start[aria-pressed=true]")) == ["Starts at B"]
}

test "the keys go on from the plot that the mouse points at" {
  tab = open_tab("/")
  point_at_plot(tab, 0, 2)
  press_all(tab, ". s")
  expect drawn_field(tab) == ".... .... .... #..."
}

test "an undo in the middle of a drag ends the drag" {
  tab = open_tab("/")
  press_all(tab, "s right s")
  point_at_plot(tab, 0, 2)
  tab.pointer_down()
  tab.press("ctrl+z")
  point_at_plot(tab, 3, 2)
  tab.pointer_up()
  expect drawn_field(tab) == "#... .... .... ...."
  tab.press("ctrl+shift+z")
  expect drawn_field(tab) == "##.. .... .... ...."
}

test "no key makes a move in a field that has sprouted" {
  tab = open_tab("/")
  solve_kitchen_plot(tab)
  press_all(tab, "x s n m h a ctrl+z")
  expect drawn_field(tab) == "#... #### #..# ###."
}

test "the arrows leap a pond, and stop at a hedge that has no soil beyond it" {
  tab = open_field("Hungry Hill")
  press_all(tab, "left s down down down down x right s up left down x")
  expect drawn_field(tab).words().list()[..7].join(" ")
    == "~~~#...... ~~~....... .......... .......... ...x~~#... ....~~.... .....x...."
}

test "holding H gives one hint, and doesn't solve the field" {
  tab = open_tab("/")
  tab.key_down("h")
  for _ in 0..10 { tab.key_repeat("h") }
  expect tab.is_enabled("Hint")
  expect drawn_field(tab) == "#.#. #.#. .... ...."
}

test "holding M marks one plot" {
  tab = open_tab("/")
  tab.key_down("m")
  for _ in 0..10 { tab.key_repeat("m") }
  expect drawn_field(tab) == "#... .... .... ...."
}

test "a held key acts once, unless it steps through the field or the history" {
  tab = open_field("Cross Close")
  for command in commands {
    match command.id {
      :mark(_) | :other_team | :note_start(_) | :small_hint | :hint | :show_ways => {
        expect not repeats(tab, command.keys)
      }
      // These repeat, and are held after this loop, in an order that leaves each something to do.
      :move(_) | :along(_) | :undo | :redo => {}
      // The brackets repeat too, but need a furrow with several ways, as in "a held W switches
      // once".
      :step_way(_) => {}
      // A second N or P would show nothing new, even if it acted. So "a held N" and "a held P"
      // change the furrow before the key repeats.
      :nudge | :sow_way => {}
    }
  }

  for press in ["down", "left", "right", "up", ".", ","] { expect repeats(tab, press) }
  tab.key_down("ctrl")
  expect repeats(tab, "z")
  tab.key_down("shift")
  expect repeats(tab, "z")
}

test "a held N nudges once" {
  tab = open_field("Cross Close")
  tab.key_down("n")
  nudged = selected_sign(tab)
  tab.press("t")
  tab.key_repeat("n")
  expect tab.count(css(".advice")) == 1 and selected_sign(tab) != nudged
}

test "a held W switches once, and held brackets go on stepping" {
  tab = open_tab("/")
  tab.press("t")
  expect not repeats(tab, "w") and repeats(tab, "[")
  expect caption(tab) == "Way 5 of 6, from B"
  expect repeats(tab, "]")
}

test "a held P doesn't go on to sow the next furrow that's selected" {
  tab = open_tab("/")
  tab.press("w")
  tab.key_down("p")
  tab.press("t")
  tab.key_repeat("p")
  expect tab.is_enabled("Sow this way")
  expect drawn_field(tab) == "#### #x#x .... ...."
}

// Holds a key, which has to do something, and says whether its first repeat does more.
fn repeats(tab: BrowserTab, press: Str) -> Bool {
  before = tab.screen()
  tab.key_down(press)
  once = tab.screen()
  expect once != before
  tab.key_repeat(press)
  tab.key_up(press)
  tab.screen() != once
}
