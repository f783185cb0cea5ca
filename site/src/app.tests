import test_tabs { css, open_tab, wait }
import ./playing { visit_field }

with test_tabs

test "each furrow of the first field has its list on a sign" {
  tab = open_tab("/")
  expect tab.texts(css(".sign")) == ["4 1 1", "4 1", "5 1", "1 2 2"]
}

test "the help lists the keys, which do nothing while it's open" {
  tab = open_tab("/")
  tab.click("How to play")
  expect tab.is_visible("Change team")
  tab.press("s")
  tab.press("escape")
  expect not tab.is_visible("Change team")
  expect tab.is_disabled("Undo")
}

test "the widest field fits a phone, with its strip below it" {
  tab = open_tab("/")
  tab.resize(360, 740)
  visit_field(tab, "World's End")
  expect not tab.overflows_horizontally(css("html"))
  (field, strip) = (tab.bounding_box(css("#field")), tab.bounding_box(css("#strip")))
  expect field.width > 320.0
  expect field.y + field.height < strip.y and strip.y + strip.height < 740.0
}

test "the page survives being clicked at random" {
  set_time_limit(120s)
  tab = open_tab("/")
  tab.set_frame_rate(4)
  tab.run_random_steps(60)
}

test "every canvas is drawn at its own size, whichever way the window changes" {
  tab = open_tab("/")
  for (width, height) in [
    (1280, 800), (1280, 560), (980, 560), (980, 960), (380, 960), (380, 660),
  ] {
    tab.resize(width, height)
    wait(50ms)
    sizes = tab.bounding_boxes(css("canvas")).map(box => {
      "[width='{box.width.round().to_fixed(0)}'][height='{box.height.round().to_fixed(0)}']"
    })

    for size in sizes {
      expect tab.count(css("canvas{size}")) == sizes.count(other => other == size)
    }
  }
}

test "the help lists the keys for someone who has zoomed in" {
  tab = open_tab("/")
  tab.resize(640, 400, pixel_ratio: 2.0)
  tab.click("How to play")
  expect tab.is_visible("Change team")
}

test "each dialog says the same at every width, and nothing in it is cut off" {
  tab = open_tab("/")
  tab.click(each("How to play", "Fields"))
  whole = tab.texts(css("dialog"))
  for width in [900, 700, 640, 500, 320] {
    tab.resize(width, 700)
    expect tab.texts(css("dialog")) == whole
    expect not tab.overflows_horizontally(css("dialog"))
  }
}
