import json
import test_tabs { BrowserTab, css, open_tab }
import ./playing/gestures { drag_along_strip, drag_over, point_at_plot, solve_kitchen_plot }
import ./playing/opening { open_field }
import ./playing/pixels { drawn_field }

with test_tabs

test "marks and noted starts outlast a reload" {
  tab = open_tab("/")
  drag_over(tab, [(0, 1), (2, 1)])
  tab.click("Starts at B")
  tab.reload()
  expect drawn_field(tab) == ".... ###. .... ...."
  expect tab.texts(css(".start[aria-pressed=true]")) == ["Starts at B"]
}

test "two tabs add to the same field" {
  (first, second) = (open_tab("/"), open_tab("/"))
  drag_over(first, [(0, 0)])
  drag_over(second, [(3, 3)])
  drag_over(first, [(1, 0)])
  expect drawn_field(first) == "##.. .... .... ...#"
  expect drawn_field(second) == "##.. .... .... ...#"
}

test "play goes on when what's saved can't be read, or nothing more can be saved" {
  tab = open_tab("/")
  tab.store(:local, "diary", "turnips")
  tab.reload()
  tab.set_storage_full(true)
  drag_over(tab, [(0, 0)])
  drag_over(tab, [(2, 0)])
  expect drawn_field(tab) == "#.#. .... .... ...."
}

test "what can't be read is kept aside by the next save" {
  tab = open_tab("/")
  tab.store(:local, "diary", "turnips")
  tab.reload()
  tab.press("s")
  expect tab.stored(:local, "diary.unread") == "turnips"
}

test "a whole stroke is one step to undo and redo" {
  tab = open_tab("/")
  expect tab.is_disabled("Undo")
  drag_over(tab, [(0, 0)])
  drag_over(tab, [(0, 1), (3, 1)])
  tab.click("Undo")
  expect drawn_field(tab) == "#... .... .... ...."
  tab.click("Redo")
  expect drawn_field(tab) == "#... #### .... ...."
  expect tab.is_disabled("Redo")
}

test "starting over can be undone" {
  tab = open_tab("/")
  drag_over(tab, [(0, 0)])
  tab.click("Start over")
  expect drawn_field(tab) == ".... .... .... ...."
  expect tab.is_disabled("Start over")
  tab.click("Undo")
  expect drawn_field(tab) == "#... .... .... ...."
}

test "one tab can't undo over another's work" {
  (first, second) = (open_tab("/"), open_tab("/"))
  drag_over(first, [(0, 0)])
  expect not first.is_disabled("Undo")
  drag_over(second, [(3, 3)])
  expect first.is_disabled("Undo")
  first.press("ctrl+z")
  expect drawn_field(first) == "#... .... .... ...#"
}

test "a stroke that's under way keeps what another tab marks meanwhile" {
  (first, second) = (open_tab("/"), open_tab("/"))
  point_at_plot(first, 0, 0)
  first.pointer_down()
  drag_over(second, [(3, 3)])
  point_at_plot(first, 2, 0)
  first.pointer_up()
  expect drawn_field(second) == "###. .... .... ...#"
}

test "a stroke that's under way doesn't spoil a field that another tab solves" {
  (first, second) = (open_tab("/"), open_tab("/"))
  point_at_plot(first, 1, 0)
  first.pointer_down()
  solve_kitchen_plot(second)
  expect first.is_visible("Kitchen Plot has sprouted!")
  first.pointer_up()
  expect second.is_visible("Kitchen Plot has sprouted!")
  expect first.count(css(".sign.matched")) == 4
}

// Another tab sows three plots of the last row, and notes that furrow's start. This one doesn't
// hear of it, as when it's frozen in the background.
fn miss_another_tabs_work(tab: BrowserTab) {
  var kept = json.decode<Diary>(tab.stored(:local, "diary") else panic("a move has been saved"))
  edit other = kept.works["Kitchen Plot"]
  other.marks[12..15].fill(:sown)
  other.starts[1] = :b
  tab.store(:local, "diary", json.encode(kept), is_heard: false)
}

test "a tab that missed another's save doesn't erase it with its next click" {
  tab = open_tab("/")
  drag_over(tab, [(0, 0)])
  miss_another_tabs_work(tab)
  drag_over(tab, [(2, 0)])
  tab.reload()
  expect drawn_field(tab) == "#.#. .... .... ###."
}

test "a small hint keeps the marks and the note that its tab hadn't heard of" {
  tab = open_tab("/")
  tab.press("s")
  miss_another_tabs_work(tab)
  tab.press("m")
  tab.reload()
  expect drawn_field(tab) == "#.#. .... .... ###."
  tab.click("East–west furrow: 4 1, open")
  expect tab.texts(css(".start[aria-pressed=true]")) == ["Starts at B"]
}

// Each way to change a field's work, and the first furrow's marks after it.
table Move       | leaves: Str {
  click          | "#.#. ...."
  click_in_strip | "#... ...#"
  sow_key        | ".... ...."
  cross_key      | "x... ...."
  note_start     | "#... ...."
  small_hint     | "#.#. ...."
  hint           | "#.#. #.#."
  sow_way        | "#### #x#x"
  rub_out        | "#... ...."
  undo           | ".... ...."
  redo           | "#... ...."
  start_over     | ".... ...."
}

fn Move.ready_tab(self) -> BrowserTab {
  tab = open_tab("/")
  drag_over(tab, [(0, 0)])
  if self == :redo { tab.click("Undo") }
  if self == :sow_way { tab.press("w") }
  if self == :rub_out {
    drag_over(tab, [(1, 0)])
    tab.click("Hint")
  }

  tab
}

fn Move.make(self, tab: BrowserTab) {
  match self {
    :click => drag_over(tab, [(2, 0)])
    :click_in_strip => drag_along_strip(tab, 4, 4)
    :sow_key => tab.press("s")
    :cross_key => tab.press("x")
    :note_start => tab.press("a")
    :small_hint => tab.press("m")
    :hint => tab.press("h")
    :sow_way => tab.press("p")
    :rub_out => tab.press_in("Rub out wrong marks", "enter")
    :undo => tab.press("ctrl+z")
    :redo => tab.press("ctrl+shift+z")
    :start_over => tab.press_in("Start over", "enter")
  }
}

test "every move takes effect, and keeps the work that its tab hadn't heard of" {
  set_time_limit(120s)
  move = each(Move.all)
  tab = move.ready_tab()
  miss_another_tabs_work(tab)
  move.make(tab)
  tab.reload()
  expect drawn_field(tab) == "{move.leaves} .... ###."
  tab.click("East–west furrow: 4 1, open")
  expect tab.texts(css(".start[aria-pressed=true]")) == ["Starts at B"]
}

test "no move spoils a field that its tab hadn't heard was solved" {
  set_time_limit(120s)
  move = each(Move.all)
  (tab, solver) = (move.ready_tab(), open_tab("/", browser: "solver"))
  solve_kitchen_plot(solver)
  tab.store(:local, "diary", solver.stored(:local, "diary"), is_heard: false)
  move.make(tab)
  expect tab.is_visible("Kitchen Plot has sprouted!")
}

test "starting over can still be undone after another tab plays another field" {
  (first, second) = (open_tab("/"), open_field("Goose Acre"))
  drag_over(first, [(0, 0), (0, 3)])
  first.click("Start over")
  drag_over(second, [(2, 2)])
  first.press("ctrl+z")
  expect drawn_field(first) == "#... #... #... #..."
}

test "undo and redo last until another tab changes this field, and no longer" {
  name = each("Kitchen Plot", "Goose Acre", "Croft no. 1")
  (first, second) = (open_tab("/"), open_field(name))
  for press in ["s", "down", "s", "ctrl+z"] { first.press(press) }
  second.press(each("h", "a"))
  is_same_field = name == "Kitchen Plot"
  expect first.is_disabled("Undo") == is_same_field and first.is_disabled("Redo") == is_same_field

  // A new move can always be undone, but it doesn't bring the older ones back.
  for press in ["x", "ctrl+z"] { first.press(press) }
  expect first.is_disabled("Undo") == is_same_field and first.is_enabled("Redo")
}

test "noting a start in the middle of a drag doesn't rub the drag out" {
  tab = open_tab("/")
  point_at_plot(tab, 0, 1)
  tab.pointer_down()
  point_at_plot(tab, 2, 1)
  tab.press("b")
  point_at_plot(tab, 3, 1)
  tab.pointer_up()
  expect drawn_field(tab) == ".... #### .... ...."
}

test "a stroke that's under way outlasts every move from the keyboard but an undo" {
  set_time_limit(120s)
  move = each(Move.all.filter(other => other is not (:click | :click_in_strip | :undo)))
  tab = move.ready_tab()
  point_at_plot(tab, 2, 3)
  tab.pointer_down()
  point_at_plot(tab, 0, 3)
  for _ in 0..3 { tab.press("up") }
  move.make(tab)
  tab.pointer_up()
  expect drawn_field(tab) == "{move.leaves} .... ###."
}
