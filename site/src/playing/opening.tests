// Opening a tab, and choosing its field. A new tab shows the Kitchen Plot:
//
//     #.#.    The east–west furrows are rows 0 and 1, which turns in the east,
//     ####    and rows 2 and 3, which turns in the west.
//     #..#    The north–south furrows are columns 0 and 1, which turns in the south,
//     ###.    and columns 2 and 3, which turns in the north.
import test_tabs { BrowserTab, open_blank_tab, open_tab, wait }
import ../rules/farm { Place, fields }
import ../rules/generator { Acreage }

// The fields that a new player can choose among.
pub fn first_places() -> List<Place> {
  List.filled_by(fields.size, index => Place.farm(index))
    + Acreage.all.map(acreage => Place.open_country(acreage, 1))
}

pub fn visit_field(tab: BrowserTab, name: Str) {
  tab.click("Fields")
  tab.click(name)
  wait(600ms)  // Any sooner, a press where the card was would be the rest of a double click.
}

pub fn open_field(name: Str) -> BrowserTab {
  tab = open_tab("/")
  visit_field(tab, name)
  tab
}

// A touch screen makes the buttons larger.
pub fn open_phone(width: Int, height: Int) -> BrowserTab {
  tab = open_blank_tab()
  tab.add_touch_screen()
  tab.resize(width, height)
  tab.visit("/")
  tab
}

pub fn open_screen(width: Int, height: Int, is_touched: Bool) -> BrowserTab {
  tab = if is_touched { open_phone(width, height) } else { open_tab("/") }
  tab.resize(width, height)
  tab
}
