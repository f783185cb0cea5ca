// Where the report of a wrong mark is shown.
import test_tabs { BoundingBox, BrowserTab, css, open_tab, wait }
import ./playing/boxes { is_in_place, is_on_screen, pressed_things }
import ./playing/frames { field_pixel }
import ./playing/gestures { press_all, scroll_down, tap_spot }
import ./playing/opening { open_phone, visit_field }
import ./playing/pixels { drawn_field }

with test_tabs

const rub_out = "Rub out wrong marks"

// Scrolls no further than it takes to bring the whole button onto a screen of this height.
fn scroll_to_reach(tab: BrowserTab, label: Str, height: Int) {
  box = tab.bounding_box(label)
  tab.scroll_by(css(".strip header"), 0.0, max(box.y + box.height - F64(height), 0.0).ceil())
  wait(700ms)
}

// The report has to be wholly on the screen, with nothing clipping it or lying over it.
fn expect_report_in_view(tab: BrowserTab, width: Int, height: Int) {
  for target in [css(".mistake p"), rub_out] {
    box = tab.bounding_box(target)
    expect is_on_screen(box, width, height)

    // Pointing fails if something else is there, and scrolls if it has to.
    for y in [1.0, box.height - 1.0] { tab.point_at(target, box.width / 2.0, y) }
    expect is_in_place(tab.bounding_box(target), box)
  }
}

fn covered_by_report(tab: BrowserTab) -> List<BoundingBox> {
  parts = tab.bounding_boxes(css(".mistake, .mistake button"))
  tab.bounding_boxes(css(pressed_things)).filter(box => parts.any(part => part.overlaps(box)))
}

test "the report leaves the side panel for a small screen, and hides the strip's heading there" {
  tab = open_tab("/")
  press_all(tab, "x h")
  (panel, wide) = (tab.bounding_box(css(".controls")), tab.bounding_box(css(".mistake")))
  expect panel.x < wide.x and wide.x + wide.width < panel.x + panel.width
  expect panel.y < wide.y and wide.y + wide.height < panel.y + panel.height
  expect tab.is_visible("8 plots, 1 turn")

  tab.resize(390, 844)
  (field, words) = (tab.bounding_box(css("#field")), tab.bounding_box(css(".mistake p")))
  expect field.y + field.height <= words.y
  expect words.y + words.height <= tab.bounding_box(css(".strip header")).y
  expect not tab.is_visible("8 plots, 1 turn")
  tab.click(rub_out)
  expect tab.is_visible("8 plots, 1 turn")
}

test "on a short screen, the report of a wrong mark is in view, and so is its button" {
  set_time_limit(120s)
  (width, height) = each((640, 360), (844, 340), (844, 390), (375, 667), (390, 844))
  tab = open_phone(width, height)
  for label in ["Small hint", "Nudge", "Hint"] {
    tab.press("x")
    scroll_to_reach(tab, label, height)
    button = tab.bounding_box(label)
    for _ in 0..2 {
      tap_spot(tab, button)
      expect tab.has_text(css(".mistake p"), "4\u{a0}1\u{a0}1")
      expect_report_in_view(tab, width, height)
      expect is_in_place(tab.bounding_box(label), button) and covered_by_report(tab) == []
    }

    expect drawn_field(tab) == "x... .... .... ...."
    tap_spot(tab, tab.bounding_box(rub_out))
    expect drawn_field(tab) == ".... .... .... ...." and not tab.is_visible(rub_out)
    tab.reload()  // Or the same cross would bring the same report back.
  }
}

test "the report is in view and in nothing's way, however far any screen is scrolled" {
  set_time_limit(120s)
  (width, height) = each(
    (320, 568),
    (375, 667),
    (390, 844),
    (600, 700),
    (800, 600),
    (640, 360),
    (844, 340),
    (844, 390),
    (1024, 545),
    (1280, 800),
  )

  // The wrong cross is in the largest field's last row.
  tab = open_phone(width, height)
  visit_field(tab, "World's End")
  press_all(tab, "{"down ".repeat(9)} right x")
  scroll_to_reach(tab, "Hint", height)
  tap_spot(tab, tab.bounding_box("Hint"))
  expect_report_in_view(tab, width, height)
  expect covered_by_report(tab) == []
  scroll_down(tab, 2000.0)
  expect_report_in_view(tab, width, height)
}

test "the report never covers the button that asked for it, wherever that is on the screen" {
  set_time_limit(120s)
  (width, height) = each((568, 320), (320, 480), (375, 667))
  tab = open_phone(width, height)
  tab.press("x")
  scroll_to_reach(tab, "Small hint", height)
  for _ in 0..height / 30 {
    button = tab.bounding_box("Small hint")
    if button.y < 0.0 { break }
    tap_spot(tab, button)
    expect tab.is_visible(rub_out) and tab.is_focused("Small hint")
    scroll_down(tab, 30.0)
  }

  expect drawn_field(tab) == "x... .... .... ...."
}

test "a mark that's been reported can be mended by hand, and the report then goes" {
  (width, height) = each((640, 360), (375, 667))
  tab = open_phone(width, height)
  tab.press("x")
  scroll_to_reach(tab, "Hint", height)
  for label in ["Hint", "Cross off"] { tap_spot(tab, tab.bounding_box(label)) }
  expect tab.is_visible(rub_out)
  pixel = field_pixel(tab, 0, 0)
  tab.finger_down(css("#field"), pixel.x, pixel.y)
  tab.finger_up()
  expect drawn_field(tab) == ".... .... .... ...." and not tab.is_visible(rub_out)
}
