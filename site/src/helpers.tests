import test_tabs { BrowserTab, css, open_tab }

pub const usual_headings = "氏名,住所,人数,電話,要支援,同意"

// Opens the page, and pastes these rows under the headings. The first is on line 2.
pub fn open_with(rows: [Str], headings: Str = usual_headings) -> BrowserTab {
  tab = open_tab("/")
  tab.type(css("#roster"), "{headings}\n{rows.join("\n")}")
  tab
}

pub fn open_sample() -> BrowserTab {
  tab = open_tab("/")
  tab.click("Try a sample neighborhood")
  tab
}

pub fn go(tab: BrowserTab, step: Str) { tab.click(css(".step-name", text: step)) }
