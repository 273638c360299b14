// Helpers for the page tests, which open the page and read back what it has drawn.
import test_tabs { BrowserTab, open_tab }

pub fn open_page(address: Str = "/") -> BrowserTab {
  tab = open_tab(address)
  tab.set_frame_rate(4)
  tab
}
