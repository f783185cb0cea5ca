import test_tabs { BrowserTab, css, open_tab, wait }

with test_tabs

fn expect_canvases_at_own_size(tab: BrowserTab) {
  wait(50ms)
  sizes = tab.bounding_boxes(css("canvas")).map(box => {
    "[width='{box.width.round().to_fixed(0)}'][height='{box.height.round().to_fixed(0)}']"
  })

  for size in sizes {
    expect tab.count(css("canvas{size}")) == sizes.count(other => other == size)
  }
}

test "every canvas is drawn at its own size, whichever way the window changes" {
  tab = open_tab("/")
  for (width, height) in [
    (1280, 800), (1280, 560), (980, 560), (980, 960), (380, 960), (380, 660),
  ] {
    tab.resize(width, height)
    expect_canvases_at_own_size(tab)
  }
}

test "a dialog's canvases are drawn at their own size when it opens" {
  tab = open_tab("/")
  tab.click(each("How to play", "Fields"))
  expect_canvases_at_own_size(tab)
}
