import test_tabs { BoundingBox, BrowserTab, css, wait }
import ./playing { drawn_field, open_phone, tap_spot }

with test_tabs

// Turns the wheel over the buttons, so it scrolls the controls if they can, and otherwise the page.
fn scroll_down(tab: BrowserTab, pixels: F64) {
  tab.scroll_by(css(".moves"), 0.0, pixels)
  wait(700ms)
}

// A button shrinks about its middle while it's pressed, so that's what is compared.
fn is_in_place(now: BoundingBox, before: BoundingBox) -> Bool {
  (now.x - before.x + (now.width - before.width) / 2.0).abs() < 0.1
    and (now.y - before.y + (now.height - before.height) / 2.0).abs() < 0.1
}

test "Undo stays under the finger in a page that's scrolled down" {
  tab = open_phone(390, 844)
  for label in ["Show ways", "Small hint", "Sow this way"] {
    tap_spot(tab, tab.bounding_box(label))
  }

  scroll_down(tab, 234.0)
  undo = tab.bounding_box("Undo")
  for _ in 0..2 { tap_spot(tab, undo) }
  expect drawn_field(tab) == ".... .... .... ...."
  expect is_in_place(tab.bounding_box("Undo"), undo)
}

test "a nudge or a hint can be asked for twice from the foot of the page" {
  set_time_limit(120s)
  (width, height) = each((390, 844), (390, 664), (375, 667))
  (label, marks) = each(
    ("Nudge", ".... .... .... ...."),
    ("Small hint", "#.#. .... .... ...."),
    ("Hint", "#.#. #.#. #x.. ##.."),
  )

  tab = open_phone(width, height)
  scroll_down(tab, 1000.0)
  button = tab.bounding_box(label)
  for _ in 0..2 {
    tap_spot(tab, button)
    expect is_in_place(tab.bounding_box(label), button)
  }

  expect drawn_field(tab) == marks
}
