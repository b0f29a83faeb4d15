import test_tabs { BrowserTab, css, open_tab }

pub const usual_headings = "氏名,住所,人数,電話,要支援,同意"

// Opens the page, and pastes these rows under the headings. The first is on line 2.
pub fn open_with(rows: [Str], headings: Str = usual_headings) -> BrowserTab {
  tab = open_tab("/")
  tab.type(css("#roster"), "{headings}\n{rows.join("\n")}")
  tab
}

pub fn open_sample() -> BrowserTab {
  tab = open_tab("/")
  tab.click("Try a sample neighborhood")
  tab
}

pub fn go(tab: BrowserTab, step: Str) { tab.click(css(".step-name", text: step)) }

pub fn open_grouped(rows: [Str]) -> BrowserTab {
  open_with(rows, headings: "班,氏名,住所,人数,要支援,同意")
}

// Group 1 takes 6 minutes, group 2 takes 3 + 10 + 3 + 3, and group 10 takes 9.
pub const three_groups: [Str] = [
  "2,山田,1-1-1,2,,○",
  "第1班,佐藤,1-1-2,1,,○",
  "２,鈴木,1-1-3,3,杖,○",
  "一班,林,1-1-4,1,,×",
  "10,森,1-2-1,2,,○",
  "\u{3003},原,1-2-2,2,,○",
  "2組,西,1-2-3,4,,○",
  "2,東,1-2-4,1,,○",
  "10,南,1-2-5,1,,○",
]

pub const missing_groups: [Str] = [
  ",山田,1-1-1,2,,○",
  "3,佐藤,1-1-2,1,,○",
  "4,鈴木,1-1-3,1,,○",
  "田中さんの班,林,1-1-4,1,,×",
  ",森,1-2-1,2,,○",
]

pub const mixed_door: [Str] = [
  "2,山田 太郎,1-1-1,2,,○",
  "1,山田 キヨ,1-1-1,1,,○",
  "1,佐藤,1-1-2,1,,○",
  "1,山田 太郎,1-1-1,,,×",
]

pub fn set_teams(tab: BrowserTab, teams: Int) {
  go(tab, "Rounds")
  tab.type("Teams", "{teams}")
  tab.press("enter")
}

// What the sheets show beside each door. The master list has the same, but spaced by its style.
pub fn details_in(tab: BrowserTab) -> List<Text> {
  go(tab, "Print")
  details = tab.texts(css(".sheet .who"))
  expect tab.texts(css(".everyone .who")).map(text => text.replace(" ", ""))
    == details.map(text => text.replace(" ", ""))
  details
}
