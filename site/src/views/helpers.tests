import test_tabs { BrowserTab, css, open_tab }

// Opens the page on a problem that has just started to play.
pub fn solving(problem: Str) -> BrowserTab {
  tab = open_tab("/")
  tab.set_frame_rate(10)
  tab.type("Equation or inequality", problem)
  tab.click("Solve")
  tab
}

// Opens the page on homework that has just been pasted.
pub fn checking(homework: Str) -> BrowserTab {
  tab = open_tab("/")
  tab.click("Check homework")
  tab.click("Clear")
  tab.paste("Homework", homework)
  tab
}

// A right problem, to put under the one that's being tested.
pub const next_question = "\n\n2x = 3\nx = 1.5"

pub fn written_lines(tab: BrowserTab) -> List<Text> { tab.texts(css(".notebook svg")) }

pub fn move_name(tab: BrowserTab) -> Text { tab.texts(css(".caption h2")).join("") }
