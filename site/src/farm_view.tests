import test_tabs { BrowserTab, css, open_tab, wait }
import ./playing/gestures { drag_over, solve_kitchen_plot }
import ./playing/opening { first_places, open_field, visit_field }
import ./playing/pixels { drawn_field }
import ./playing/reading { field_name }

with test_tabs

test "each field keeps its own work, and an undo doesn't reach into another" {
  tab = open_tab("/")
  drag_over(tab, [(0, 0), (1, 0)])
  visit_field(tab, "Goose Acre")
  expect tab.is_disabled("Undo") and tab.is_disabled("Start over")
  tab.reload()
  expect field_name(tab) == "Goose Acre"
  visit_field(tab, "Kitchen Plot, half done")
  expect drawn_field(tab) == "##.. .... .... ...."
}

test "a field is counted once, however often it's solved or started over" {
  tab = open_tab("/")
  solve_kitchen_plot(tab)
  tab.click("Start over")
  solve_kitchen_plot(tab)
  tab.click("Next field")
  expect field_name(tab) == "Goose Acre"
  tab.click("Fields")
  expect tab.is_visible("1 of 12 sprouted") and tab.is_visible("Kitchen Plot, sprouted")
}

test "hints finish a field in open country, and another takes its place" {
  tab = open_tab("/")
  visit_field(tab, "Croft no. 1")
  while not tab.is_disabled("Hint") { tab.click("Hint") }
  expect tab.is_visible("Croft no. 1 has sprouted!")
  tab.click("Next field")
  expect field_name(tab) == "Croft no. 2"
}

test "a double click on a field's card opens the field, and sows nothing" {
  tab = open_tab("/")
  tab.click("Fields")
  tab.double_click("Hungry Hill")
  expect field_name(tab) == "Hungry Hill"
  expect tab.is_disabled("Start over")
}

test "no card lets the rest of a double click through, whatever lies beneath it" {
  set_time_limit(120s)
  tab = open_tab("/")
  tab.resize(each(1280, 360), 740)
  for place in first_places() {
    tab.click("Fields")
    tab.double_click(place.title())
    expect field_name(tab) == place.title()
    expect tab.stored(:local, "diary") is none
  }
}

test "the second half of a double tap marks nothing, but a later tap there does" {
  tab = open_tab("/")
  tab.click("Fields")
  wait(1s)
  card = tab.bounding_box("Hungry Hill")
  tab.tap("Hungry Hill")
  for (pause, has_marked) in [(200ms, false), (400ms, true)] {
    wait(pause)
    field = tab.bounding_box(css("#field"))
    (x, y) = (card.x + card.width / 2.0 - field.x, card.y + card.height / 2.0 - field.y)
    tab.finger_down(css("#field"), x, y)
    tab.finger_up()
    expect tab.is_enabled("Start over") == has_marked
  }
}

test "a field in open country that's being played again can be left, and found again" {
  tab = open_field("Croft no. 1")
  while tab.is_enabled("Hint") { tab.press("h") }
  tab.click("Start over")
  drag_over(tab, [(0, 1), (3, 1)])
  visit_field(tab, "Goose Acre")
  visit_field(tab, "Croft no. 1, sprouted, half done")
  expect drawn_field(tab) == "~~..~~ ####~~ ...... ...... ~..... ~....."
}

fn half_done_cards(tab: BrowserTab) -> List<Text> {
  tab.press_in("Fields", "enter")
  titles = tab.texts(css(".field:has(.half-done) > span"))
  tab.press("escape")
  titles
}

test "a field is shown as half done while it has a mark or a note, and isn't solved" {
  tab = open_tab("/")
  for press in ["x", "a"] {
    tab.press(press)
    expect half_done_cards(tab) == ["Kitchen Plot"]
    tab.press(press)
    expect half_done_cards(tab) == []
  }

  solve_kitchen_plot(tab)
  expect half_done_cards(tab) == []
  tab.click("Undo")
  visit_field(tab, "Croft no. 1")
  tab.press("s")
  expect half_done_cards(tab) == ["Kitchen Plot", "Croft no. 1"]
}

test "work that was saved before the diary listed it is shown as half done too" {
  tab = open_tab("/")
  tab.press("s")
  saved = tab.stored(:local, "diary") else panic("a move has been saved")
  older = saved.replace(`,"half_done":["Kitchen Plot"]`, "")
  expect older != saved
  tab.store(:local, "diary", older)
  tab.reload()
  expect half_done_cards(tab) == ["Kitchen Plot"]
}
