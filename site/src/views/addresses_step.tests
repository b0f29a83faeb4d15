import test_tabs { BrowserTab, css, open_tab }
import ../helpers { go, open_with }

with test_tabs

const sample: Str = embed "../sample.csv"

test "each row is shown as it was written and as it was read" {
  tab = open_with(["林,桜台一丁目二番三号 梅荘二〇一", "森,１ー２ー３ー１０２", "岡,桜台1-2-4"])
  go(tab, "Addresses")
  expect tab.is_visible("Every address was understood.")
  expect tab.texts(css("tbody td")) == [
    "2", "桜台一丁目二番三号 梅荘二〇一", "桜台", "1-2-3", "梅荘", "201",
    "3", "１ー２ー３ー１０２", "桜台", "1-2-3", "梅荘", "102",
    "4", "桜台1-2-4", "桜台", "1-2-4", "", "",
  ]
}

test "a correction is checked as it's typed, and saved to its own row" {
  tab = open_with(["林,2丁目5番,,,,○", "森,桜台1-1-1", "林,２丁目５番", "岡,桜台1-1-2"])
  go(tab, "Addresses")
  save = css(".correction:first-child .entry button")
  expect tab.is_visible("2 unclear addresses") and tab.is_disabled(save)

  tab.type("Address on line 2", "2-5-3 梅荘")
  expect tab.texts(css(".verdict"))[0].contains("no room number") and tab.is_disabled(save)
  tab.type("Address on line 2", "二丁目五番三号")
  expect tab.texts(css(".verdict"))
    == ["Reads as 桜台2-5-3", "It needs a district, a block and a building number."]
  tab.click(save)
  expect tab.is_visible("1 unclear address")

  go(tab, "Roster")
  expect tab.value(css("#roster")).lines()[1..]
    == ["林,二丁目五番三号,,,,○", "森,桜台1-1-1", "林,２丁目５番", "岡,桜台1-1-2"]
}

test "a town that no other address names is explained, and can be taken out" {
  set_time_limit(120s)
  tab = open_tab("/")
  tab.paste(css("#roster"), "{sample.trim()}\n大野 正,桜ヶ岡1-2-12,1,,,○,家主")
  expect tab.texts(css(".step-result"))
    == ["56 rows", "4 unclear", "52 households", "4 rounds, ≤ 57 min", "4 check sheets"]
  go(tab, "Print")
  expect tab.texts(css(".unclear td.stop")) == ["30", "39", "46", "57"]
  expect not tab.has_text(css(".papers"), "山口")

  go(tab, "Addresses")
  expect tab.texts(css(".verdict"))[3]
    == "No other address names this town. If the household lives in the neighborhood, the town can be taken out."
  tab.type("Address on line 57", "1-2-12")
  tab.press("enter")
  expect tab.is_visible("3 unclear addresses")
  go(tab, "Print")
  expect tab.texts(css(".everyone .where")).has("桜ヶ丘1-2-12")
}

test "a town that no other address names is explained in Japanese too" {
  tab = open_with(["林,1-1-1", "大野,大阪市北区梅田3-1-1"])
  tab.click("日本語")
  go(tab, "住所")
  expect tab.has_text(css(".verdict"), "この町名は、ほかのどの住所にもありません。")
}

test "a removed row can be brought back, and its draft doesn't pass to the next" {
  tab = open_with(["名簿,", "森,どこか"])
  go(tab, "Addresses")
  tab.type("Address on line 2", "1-1-1")
  tab.click("Remove line 2 from the roster")
  expect tab.value("Address on line 2") == "どこか"
  tab.click("Undo")
  expect tab.is_visible("2 unclear addresses")
}

test "a row that withdraws consent can't be removed as if it were a repeat" {
  tab = open_with(["山田 太郎,1-2-3 梅荘101,2,090-1111-2222,杖,○", "山田 太郎,1-2-3 梅荘,,,,×"])
  go(tab, "Addresses")
  tab.click("Remove line 3 from the roster")
  expect tab.texts(css(".step-result"))[0] == "2 rows"
  expect tab.has_text(css(".toast"), "Line 3 wasn’t removed")
  go(tab, "Print")
  expect tab.texts(css(".papers .who")) == ["", "", ""]
}

test "Undo doesn't erase what has been typed since" {
  tab = open_with(["林,どこか", "森,1-1-1"])
  go(tab, "Addresses")
  tab.click("Remove line 2 from the roster")
  go(tab, "Roster")
  tab.type(css("#roster"), "岡,1-1-2")
  tab.click("Undo")
  expect tab.value(css("#roster")) == "岡,1-1-2"
  expect tab.is_visible("That can’t be undone, because the roster has changed since.")
}

test "the roster's last row can be removed while its correction is half typed" {
  tab = open_with(["森,1-1-1", "林,どこか"])
  go(tab, "Addresses")
  tab.type("Address on line 3", "1-1")
  tab.click("Remove line 3 from the roster")
  expect tab.is_visible("Every address was understood.")
  expect not tab.screen().contains("Something went wrong")
}

test "a correction that isn't saved yet outlasts a look at the roster" {
  tab = open_with(["林,どこか"])
  go(tab, "Addresses")
  tab.type("Address on line 2", "1-1-1")
  go(tab, "Roster")
  go(tab, "Addresses")
  expect tab.value("Address on line 2") == "1-1-1"
}

test "a saved correction doesn't pass to the next row that says the same" {
  tab = open_with([",どこか", ",どこか"])
  go(tab, "Addresses")
  tab.type("Address on line 2", "1-1-1")
  tab.press("enter")
  expect tab.value("Address on line 3") == "どこか"
}

test "each of several rows that say the same keeps its own draft as the others go" {
  tab = open_with(["佐藤,どこか", "佐藤,どこか", "佐藤,どこか", "佐藤,どこか"])
  go(tab, "Addresses")
  for line in [3, 4] { tab.type("Address on line {line}", "1-1-{line}") }
  tab.click("Remove line 2 from the roster")
  expect [2, 3, 4].map(line => tab.value("Address on line {line}")) == ["1-1-3", "1-1-4", "どこか"]

  tab.press_in("Address on line 2", "enter")
  expect [3, 4].map(line => tab.value("Address on line {line}")) == ["1-1-4", "どこか"]
}

test "a draft doesn't pass to a row that Undo brings back" {
  tab = open_with(["佐藤,どこか", "佐藤,どこか"])
  correct(tab, 2, "1-1-2")
  tab.type("Address on line 3", "1-1-3")
  tab.click("Undo")
  expect tab.value("Address on line 2") == "どこか"
}

test "a half-typed correction outlasts the removal of a row above it" {
  tab = open_with(["名簿,", "林,どこか"])
  go(tab, "Addresses")
  tab.type("Address on line 3", "1-1-1")
  tab.click("Remove line 2 from the roster")
  expect tab.value("Address on line 2") == "1-1-1"
}

fn open_namesakes(second_answer: Str) -> BrowserTab {
  open_with(
    [
      "佐藤,2-1-3 グリーンコート,090-0000-0001,○",
      "佐藤,2-1-3 グリーンコート,090-0000-0002,{second_answer}",
    ],
    headings: "氏名,住所,電話,同意",
  )
}

fn correct(tab: BrowserTab, line: Int, address: Str) {
  go(tab, "Addresses")
  tab.type("Address on line {line}", address)
  tab.press("enter")
}

// Each line of the sheets and the unclear list, with its details.
fn lines_in(tab: BrowserTab) -> List<Text> {
  go(tab, "Print")
  tab.texts(css(":is(.sheet, .unclear) :is(td.stop, .who)"))
}

test "two rows with one name and one unclear address are corrected alone, and combine once clear" {
  tab = open_namesakes("○")
  expect lines_in(tab) == ["2", "佐藤 090-0000-0001", "3", "佐藤 090-0000-0002"]

  correct(tab, 2, "2-1-3 グリーンコート101")
  expect lines_in(tab) == ["A1", "佐藤 090-0000-0001", "3", "佐藤 090-0000-0002"]
  go(tab, "Roster")
  expect tab.value(css("#roster")).lines()[2] == "佐藤,2-1-3 グリーンコート,090-0000-0002,○"

  correct(tab, 3, "2-1-3 グリーンコート101")
  expect lines_in(tab) == ["A1", "佐藤 090-0000-0001 · 090-0000-0002"]
}

test "a no holds back a row with the same name and unclear address, even once that's corrected" {
  tab = open_namesakes("×")
  expect lines_in(tab) == ["2", "", "3", ""]
  correct(tab, 2, "2-1-3 グリーンコート101")
  expect lines_in(tab) == ["A1", "", "3", ""]
}
