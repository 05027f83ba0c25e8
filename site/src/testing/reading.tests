// For the page's tests: reading back what the page says.
import test_tabs { BrowserTab, css, role, wait }
import ../model/crossing { Crossing }

pub fn forecast(tab: BrowserTab) -> Text { tab.texts(css(".forecast")).join("") }

pub fn yard(tab: BrowserTab) -> Text { tab.texts(css(".yard")).join("") }

// The name of the bridge that the cut shows.
pub fn in_the_cut(tab: BrowserTab) -> Text { tab.texts(css("h2")).join("") }

pub fn ledger_rows(tab: BrowserTab, table: Str) -> List<Text> {
  tab.click("Ledger")
  rows = tab.texts(css(".{table} tbody tr"))
  tab.click("Close")
  rows
}

pub fn inspection_lines(tab: BrowserTab) -> List<Text> {
  tab.press("i")
  wait(200ms)
  lines = tab.texts(css(".piers tbody tr"))
  tab.click("Close")
  lines
}

// The results on a bridge's labels, from north to south.
pub fn results_at(tab: BrowserTab, site: Crossing) -> List<Text> {
  tab.click(role(:tab, site.title))
  tab.texts(css(".spare .result"))
}

// No two of the elements that this selects overlap.
pub fn expect_apart(tab: BrowserTab, selector: Str) {
  boxes = tab.bounding_boxes(css(selector))
  for k, box in boxes {
    expect boxes[..k].filter(other => other.overlaps(box)).map(other => (box, other)) == []
  }
}
