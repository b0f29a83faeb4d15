import test_tabs { BrowserTab, css }
import ../helpers { details_in, go, open_sample, open_with, set_teams }

with test_tabs

// Everything that has no consent has "hush" in it. The stops take 10, 10, 3, 3 and 10 minutes, so
// two teams part after 1-1-5 101.
fn open_papers() -> BrowserTab {
  tab = open_with([
    "Eto,1-2-1,5,090-5,,name and people only",
    "hush-d,1-1-5 梅荘201,hush,hush,,",
    "Abe,1-1-2,1,090-1,cane,○",
    "Baba,1-1-5 梅荘101,hush,hush,hush,氏名のみ",
    "hush-f,1-2-9,hush,hush,,○",
    "hush-f,１－２－９,hush,hush,hush,×",
    "Goto,2丁目5番,2,090-7,,○",
    "hush-h,2-5-1 hush,hush,hush,hush,保留",
  ])
  set_teams(tab, 2)
  tab.click("Next: Print")
  tab
}

test "each sheet has its round's doors in order, and the details that were agreed to" {
  tab = open_papers()
  expect tab.texts(css(".sheet h2")) == ["Round A", "Round B"]
  expect tab.texts(css(".sheet .detail"))
    == ["2 households, 1-1-2 to 1-1-5 101", "3 households, 1-1-5 201 to 1-2-9"]
  expect tab.texts(css(".sheet .block-start"))
    == ["District 1, block 1", "District 1, block 1", "District 1, block 2"]
  expect tab.texts(css(".sheet .ending")) == ["End of round A", "End of round B"]
  expect tab.texts(css(".sheet td.stop")) == ["A1", "A2", "B1", "B2", "B3"]
  expect tab.texts(css(".sheet td.where"))
    == ["1-1-2", "1-1-5 101 梅荘", "1-1-5 201 梅荘", "1-2-1", "1-2-9"]
  expect tab.texts(css(".sheet .who"))
    == ["Abe 1 person · 090-1 Needs help cane", "Baba", "", "Eto 5 people", ""]
}

test "nothing without consent is on any paper, and nor is a round's time" {
  tab = open_papers()
  expect tab.has_text(css(".papers"), "Abe")
  expect not tab.has_text(css(".papers"), "hush")
  expect not tab.has_text(css(".papers"), " min")
}

test "printing from another step doesn't print the secretary's view" {
  set_time_limit(120s)
  tab = open_papers()
  for step in ["Roster", "Addresses", "Households", "Rounds"] {
    go(tab, step)
    tab.set_printing(true)
    expect tab.screen().contains("This step is private.")
    expect not tab.is_visible(css("[role=tabpanel]"))
    tab.set_printing(false)
    expect tab.is_visible(css("[role=tabpanel]"))
  }

  go(tab, "Print")
  tab.set_printing(true)
  expect tab.is_visible("Round A") and not tab.is_visible("Print these")
}

test "the neighborhood and the meeting point are on every sheet" {
  tab = open_papers()
  tab.type("Neighborhood", "Sakura")
  tab.type("Meeting point", "the park")
  expect tab.count(css(".sheet .title p", text: "Sakura Safety check")) == 2
  expect tab.count(css(".sheet b", text: "Bring this sheet back to the park.")) == 2
}

test "the master list has every round, and every door under its sheet's number" {
  tab = open_papers()
  expect tab.texts(css(".master .detail"))
    == ["7 households: 5 on rounds, and 2 on the unclear address list"]
  expect tab.texts(css(".dispatch td:nth-child(-n+3)"))
    == ["A", "1-1-2 to 1-1-5 101", "2", "B", "1-1-5 201 to 1-2-9", "3"]
  expect tab.texts(css(".everyone td.stop")) == ["A1", "A2", "B1", "B2", "B3"]
  expect tab.texts(css(".everyone .where"))
    == ["1-1-2", "1-1-5 梅荘 101", "1-1-5 梅荘 201", "1-2-1", "1-2-9"]
  expect tab.texts(css(".everyone .name")) == ["Abe", "Baba", "Eto"]
}

test "the unclear list quotes an address only with consent" {
  tab = open_papers()
  expect tab.texts(css(".unclear .detail")) == ["2 households are on no round"]
  expect tab.texts(css(".unclear td.stop")) == ["8", "9"]
  expect tab.texts(css(".unclear .where b")) == ["2丁目5番", "2-5-1"]
  expect tab.texts(css(".unclear .who")) == ["Goto 2 people · 090-7", ""]
}

test "one round's sheet, or the meeting point's papers, can be printed alone" {
  tab = open_papers()
  expect tab.texts(css(".paper h2")) == ["Round A", "Round B", "Master list", "Unclear addresses"]
  tab.type("Papers", "Only round B")
  expect tab.texts(css(".paper h2")) == ["Round B"]
  tab.type("Papers", "Only the meeting point’s")
  expect tab.texts(css(".paper h2")) == ["Master list", "Unclear addresses"]
}

test "a room's floor is printed if its number doesn't give it" {
  tab = open_with(["林,1-2-3 梅荘1階5号室", "森,1-2-3 梅荘2階5号室", "岡,1-2-3 梅荘2階201"])
  go(tab, "Print")
  expect tab.texts(css(".sheet .room")) == ["1F-5", "2F-5", "201"]
}

test "a wing is printed with its 棟 only if a row writes that, and the bare one comes first" {
  tab = open_with(
    ["山田,1-2-4-2-101,○", "林,1-2-4 2棟102,○", "岡,1-2-4-3-101,○"],
    headings: "氏名,住所,同意",
  )
  set_teams(tab, 1)
  go(tab, "Print")
  expect tab.texts(css(".everyone .where")) == ["1-2-4 3 101", "1-2-4 2棟 101", "1-2-4 2棟 102"]
  expect tab.texts(css(".place-names li")) == ["2棟 Line 2", "3 Line 4"]
}

test "there's an unclear list only if someone is on it" {
  tab = open_with(["林,1-1-1"])
  go(tab, "Print")
  expect tab.texts(css(".paper h2")) == ["Round A", "Master list"]
  expect tab.texts(css(".sheet .detail")) == ["1 household, 1-1-1"]
}

test "a private word that passes for a building is pointed out, until it's taken out" {
  tab = open_with(["原 次郎,1-2-3-202,1,,,○", "山田 太郎,1-2-3 車椅子 201,2,,,×"])
  go(tab, "Print")
  expect tab.texts(css(".place-names li")) == ["車椅子 Line 3"]
  expect tab.has_text(css(".place-names"), "printed for everyone")
  expect tab.has_text(css(".place-names"), "take it out of the roster in step 1")
  expect not tab.is_disabled("Print these")

  go(tab, "Roster")
  tab.type(css("#roster"), tab.value(css("#roster")).replace("車椅子", ""))
  go(tab, "Print")
  expect tab.count(css(".place-names")) == 0
  expect tab.texts(css(".sheet td.where")) == ["1-2-3 201", "1-2-3 202"]
}

test "the sample's towns and buildings are listed, in either language, and never printed" {
  set_time_limit(120s)
  tab = open_sample()
  go(tab, "Print")
  expect tab.texts(css(".place-names li")) == [
    "桜ヶ丘 Line 2",
    "さくらハイツ Line 5",
    "グリーンコート Line 12",
    "第二梅荘 Line 33",
    "コーポ富士 Line 49",
  ]

  tab.set_printing(true)
  expect tab.is_visible("Round A") and not tab.is_visible(css(".place-names"))
  tab.set_printing(false)

  tab.click("日本語")
  go(tab, "印刷")
  expect tab.texts(css(".place-names li"))[0] == "桜ヶ丘 2行目"
  expect tab.has_text(css(".place-names"), "手順1")
}

test "a household is on the unclear list if its address, or a remark, is 住所 with a note" {
  tab = open_with(
    ["山田,1-1-1,,○", "佐藤,住所（調査中）,要支援,未回答", "林,1-1-3,車椅子,○"],
    headings: "氏名,住所,要支援,同意",
  )
  expect details_in(tab) == ["山田", "林 Needs help 車椅子"]
  expect tab.is_visible("3 households")
  expect tab.texts(css(".unclear :is(td.stop, .who)")) == ["3", ""]

  remarked = open_with(
    ["佐藤,1丁目5番,要支援,○,住所（要確認）", "林,1-1-3,車椅子,○,"],
    headings: "氏名,住所,要支援,同意,備考",
  )
  expect details_in(remarked) == ["林 Needs help 車椅子"]
  expect remarked.texts(css(".sheet td.stop")) == ["A1"]
  expect remarked.texts(css(".unclear .who")) == ["佐藤 Needs help 要支援"]
}
