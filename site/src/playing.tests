// Steps and questions that the page tests share.
import test_tabs { BrowserTab, css, open_tab, wait }

// A low frame rate keeps a whole day quick to play.
pub fn start() -> BrowserTab {
  tab = open_tab("/")
  tab.set_frame_rate(5)
  tab
}

pub fn clock(tab: BrowserTab) -> Text { tab.texts(css("[role=timer] strong")).join("") }

pub fn wait_until(tab: BrowserTab, time: Str) {
  for _ in 0..1000 {
    if clock(tab) == time { return }
    wait(200ms)
  }

  panic("the clock never showed {time}")
}
