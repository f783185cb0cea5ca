import test_tabs { css, open_blank_tab, open_tab, wait }
import ./playing/gestures { press_all }
import ./playing/opening { visit_field }

with test_tabs

test "each furrow of the first field has its list on a sign" {
  tab = open_tab("/")
  expect tab.texts(css(".sign")) == ["4 1 1", "4 1", "5 1", "1 2 2"]
}

test "the help lists the keys, which do nothing while it's open" {
  tab = open_tab("/")
  tab.click("How to play")
  expect tab.is_visible("Change team")
  tab.press("s")
  tab.press("escape")
  expect not tab.is_visible("Change team")
  expect tab.is_disabled("Undo")
}

test "the help explains the nudge, the small hint and the ways, and lists their keys" {
  tab = open_tab("/")
  tab.click("How to play")
  for topic in ["A nudge", "A small hint", "Show ways", "Sow this way"] {
    expect tab.texts(css(".rules strong")).has(topic)
  }

  for label in ["Nudge", "Small hint", "Show ways", "Previous way", "Next way", "Sow this way"] {
    expect tab.has_text(css("div.keys"), label)
  }
}

test "the help says what two fingers do" {
  tab = open_tab("/")
  tab.click("How to play")
  expect tab.has_text(css(".rules"), "Two fingers pinch to zoom")
}

test "the widest field fits a phone, with its strip below it" {
  tab = open_tab("/")
  tab.resize(360, 740)
  visit_field(tab, "World's End")
  expect not tab.overflows_horizontally(css("html"))
  (field, strip) = (tab.bounding_box(css("#field")), tab.bounding_box(css("#strip")))
  expect field.width > 320.0
  expect field.y + field.height < strip.y and strip.y + strip.height < 740.0
}

test "the page survives being clicked at random" {
  set_time_limit(120s)
  tab = open_tab("/")
  tab.set_frame_rate(4)
  tab.run_random_steps(60)
}

test "every canvas is drawn at its own size, whichever way the window changes" {
  tab = open_tab("/")
  for (width, height) in [
    (1280, 800), (1280, 560), (980, 560), (980, 960), (380, 960), (380, 660),
  ] {
    tab.resize(width, height)
    wait(50ms)
    sizes = tab.bounding_boxes(css("canvas")).map(box => {
      "[width='{box.width.round().to_fixed(0)}'][height='{box.height.round().to_fixed(0)}']"
    })

    for size in sizes {
      expect tab.count(css("canvas{size}")) == sizes.count(other => other == size)
    }
  }
}

test "the help lists the keys for someone who has zoomed in" {
  tab = open_tab("/")
  tab.resize(640, 400, pixel_ratio: 2.0)
  tab.click("How to play")
  expect tab.is_visible("Change team")
}

test "each dialog says the same at every width, and nothing in it is cut off" {
  tab = open_tab("/")
  tab.click(each("How to play", "Fields"))
  whole = tab.texts(css("dialog"))
  for width in [900, 700, 640, 500, 320] {
    tab.resize(width, 700)
    expect tab.texts(css("dialog")) == whole
    expect not tab.overflows_horizontally(css("dialog"))
  }
}

test "a phone has the field, the strip and the stepping buttons in view, whichever way it's held" {
  set_time_limit(120s)
  (width, height) = each((844, 390), (390, 844))
  tab = open_blank_tab()
  if each(true, false) { tab.add_touch_screen() }  // That makes the buttons larger.
  tab.visit("/")
  tab.resize(width, height)
  for name in ["Kitchen Plot", "World's End"] {
    visit_field(tab, name)
    press_all(tab, "n w")
    boxes = [
      css("#field"), css("#strip"), css(".caption"), "Previous way", "Next way", "Sow this way",
      "Nudge", "Small hint", "Hint", "Undo",
    ].map(target => tab.bounding_box(target))
    for box in boxes {
      expect box.x >= 0.0 and box.x + box.width <= F64(width)
      expect box.y >= 0.0 and box.y + box.height <= F64(height)
      expect boxes.count(other => other.overlaps(box)) == 1
    }

    expect boxes[0].width > 340.0 and boxes[1].width > 340.0
  }
}

test "the field stays put under the pointer, whatever the caption says" {
  tab = open_tab("/")
  (width, height) = each((1280, 800), (900, 600), (844, 390), (320, 700))
  tab.resize(width, height)
  boxes = tab.bounding_boxes(css("#field, #strip, .ways"))
  for presses in ["t w", "s . s b"] {
    press_all(tab, presses)
    expect tab.bounding_boxes(css("#field, #strip, .ways")) == boxes
  }
}

test "no control is cut off on a touch screen" {
  tab = open_blank_tab()
  tab.add_touch_screen()
  tab.visit("/")
  for (width, height) in [(1024, 768), (844, 390), (667, 375), (320, 700)] {
    tab.resize(width, height)
    for part in ["html", ".controls", ".nudge", ".small-hint", ".hint", ".ways"] {
      expect not tab.overflows_horizontally(css(part))
    }
  }
}
