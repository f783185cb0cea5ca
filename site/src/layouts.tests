// That the page fits each screen, and that nothing moves when its words change.
import test_tabs { BrowserTab, css, open_tab, wait }
import ./playing/boxes { is_in_place, is_on_screen, pressed_things }
import ./playing/gestures { press_all, scroll_down, tap_spot }
import ./playing/opening { open_phone, open_screen, visit_field }
import ./playing/pixels { drawn_field }

with test_tabs

test "the widest field fits a phone, with its strip below it" {
  tab = open_tab("/")
  tab.resize(360, 740)
  visit_field(tab, "World's End")
  expect not tab.overflows_horizontally(css("html"))
  (field, strip) = (tab.bounding_box(css("#field")), tab.bounding_box(css("#strip")))
  expect field.width > 320.0
  expect field.y + field.height < strip.y and strip.y + strip.height < 740.0
}

test "a phone has the field, the strip and the stepping buttons in view, whichever way it's held" {
  set_time_limit(120s)
  (width, height) = each((844, 390), (390, 844))
  tab = open_screen(width, height, each(true, false))
  for name in ["Kitchen Plot", "World's End"] {
    visit_field(tab, name)
    press_all(tab, "n w")
    boxes = [
      css("#field"), css("#strip"), css(".caption"), "Previous way", "Next way", "Sow this way",
      "Nudge", "Small hint", "Hint", "Undo",
    ].map(target => tab.bounding_box(target))
    for box in boxes {
      expect is_on_screen(box, width, height)
      expect boxes.count(other => other.overlaps(box)) == 1
    }

    expect boxes[0].width > 340.0 and boxes[1].width > 340.0
  }
}

test "no control is cut off on a touch screen" {
  tab = open_phone(1280, 800)
  for (width, height) in [(1024, 768), (844, 390), (667, 375), (320, 700)] {
    tab.resize(width, height)
    for part in ["html", ".controls", ".nudge", ".small-hint", ".hint", ".ways"] {
      expect not tab.overflows_horizontally(css(part))
    }
  }
}

test "each dialog says the same at every width, and nothing in it is cut off" {
  tab = open_tab("/")
  tab.click(each("How to play", "Fields"))
  whole = tab.texts(css("dialog"))
  for width in [900, 700, 640, 500, 320] {
    tab.resize(width, 700)
    expect tab.texts(css("dialog")) == whole
    expect not tab.overflows_horizontally(css("dialog"))
  }
}

test "the field stays put under the pointer, whatever the caption says" {
  tab = open_tab("/")
  (width, height) = each((1280, 800), (900, 600), (844, 390), (320, 700))
  tab.resize(width, height)
  boxes = tab.bounding_boxes(css("#field, #strip, .ways"))
  for presses in ["t w", "s . s b"] {
    press_all(tab, presses)
    expect tab.bounding_boxes(css("#field, #strip, .ways")) == boxes
  }
}

test "Undo stays under the finger in a page that's scrolled down" {
  tab = open_phone(390, 844)
  for label in ["Show ways", "Small hint", "Sow this way"] {
    tap_spot(tab, tab.bounding_box(label))
  }

  scroll_down(tab, 234.0)
  undo = tab.bounding_box("Undo")
  for _ in 0..2 { tap_spot(tab, undo) }
  expect drawn_field(tab) == ".... .... .... ...."
  expect is_in_place(tab.bounding_box("Undo"), undo)
}

test "a nudge or a hint can be asked for twice from the foot of the page" {
  set_time_limit(120s)
  (width, height) = each((390, 844), (390, 664), (375, 667))
  (label, marks) = each(
    ("Nudge", ".... .... .... ...."),
    ("Small hint", "#.#. .... .... ...."),
    ("Hint", "#.#. #.#. #x.. ##.."),
  )

  tab = open_phone(width, height)
  scroll_down(tab, 1000.0)
  button = tab.bounding_box(label)
  for _ in 0..2 {
    tap_spot(tab, button)
    expect is_in_place(tab.bounding_box(label), button)
  }

  expect drawn_field(tab) == marks
}

// Presses each key in turn, and gives the first after which something had moved.
fn first_to_move_anything(tab: BrowserTab, presses: Str) -> Text? {
  before = tab.bounding_boxes(css(pressed_things))
  for at, press in presses.words().list() {
    tab.press(press)
    wait(50ms)
    for index, box in tab.bounding_boxes(css(pressed_things)) {
      if not is_in_place(box, before[index]) { return "key {at + 1}, {press}" }
    }
  }

  none
}

test "no plot or button moves when words change, in any layout that's scrolled to its end" {
  set_time_limit(180s)
  (width, height, is_touched) = each(
    (320, 568, true),
    (390, 844, true),
    (600, 700, true),
    (640, 360, true),
    (844, 390, true),
    (890, 700, false),
    (1280, 560, false),
  )

  tab = open_screen(width, height, is_touched)
  tab.set_frame_rate(20)
  for _ in 0..2 { scroll_down(tab, 2000.0) }

  // Each kind of advice and of caption comes and goes, for both teams, and then the field sprouts.
  undo = "ctrl+z"
  expect first_to_move_anything(tab, "n t w s . s b h {undo} {undo} x h {undo} {undo} m") is none
  expect first_to_move_anything(tab, "h h h h h h h h h") is none
  expect tab.is_visible("Kitchen Plot has sprouted!")
  expect first_to_move_anything(tab, undo) is none

  // The cursor crosses furrows with longer descriptions, and thousands of ways.
  visit_field(tab, "World's End")
  for _ in 0..2 { scroll_down(tab, 2000.0) }
  expect first_to_move_anything(tab, "w {"down ".repeat(7)} t {"right ".repeat(7)} h") is none
}
