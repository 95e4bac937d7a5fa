import test_tabs { BrowserTab, css, open_tab }

// Opens the page on a problem that has just started to play.
pub fn solving(problem: Str) -> BrowserTab {
  tab = open_tab("/")
  tab.set_frame_rate(10)
  tab.type("Equation or inequality", problem)
  tab.click("Solve")
  tab
}

pub fn written_lines(tab: BrowserTab) -> List<Text> { tab.texts(css(".notebook svg")) }

pub fn move_name(tab: BrowserTab) -> Text { tab.texts(css(".caption h2")).join("") }
