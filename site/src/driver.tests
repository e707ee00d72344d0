// Steps and questions that the page tests share.
import test_tabs { BrowserTab, css }

// The transform of something that's drawn in the middle of a tile.
pub fn spot(column: Int, row: Int) -> Text { "translate({46 + 60 * column}.0 {46 + 60 * row}.0)" }

pub fn place_of(tab: BrowserTab, selector: Str) -> Text? {
  tab.attribute(css(selector), "transform")
}

pub fn is_at(tab: BrowserTab, selector: Str, column: Int, row: Int) -> Bool {
  tab.count(css("{selector}[transform='{spot(column, row)}']")) == 1
}
