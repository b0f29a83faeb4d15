// Which details reach the papers, from a roster that's pasted into the page.
import test_tabs { css }
import ../helpers { details_in, go, open_with, set_teams, usual_headings }

with test_tabs

test "every need for help that was agreed to is on every paper that has the household" {
  tab = open_with([
    "Abe,1-1-2,,,cane,help only",
    "Abe,1-1-2,,,oxygen,○",
    "Goto,2丁目5番,,,deaf,help only",
  ])
  go(tab, "Print")
  expect tab.texts(css(".sheet .who")) == ["Needs help cane / oxygen"]
  expect tab.texts(css(".everyone .who")) == ["Needs help cane / oxygen"]
  expect tab.texts(css(".unclear .who")) == ["Needs help deaf"]
}

test "someone who withdraws without giving their room is on no paper, but keeps their time" {
  tab = open_with(["山田 太郎,1-2-3 梅荘101,2,090-1111-2222,杖,○", "山田 太郎,1-2-3 梅荘,,,,×"])
  go(tab, "Print")
  expect tab.texts(css(".step-result"))
    == ["2 rows", "1 unclear", "2 households", "1 round, 10 min", "1 check sheet"]
  expect tab.texts(css(".papers td.stop")) == ["A1", "A1", "3"]
  expect tab.texts(css(".papers td.where b")) == ["1-2-3", "101", "1-2-3"]
  expect tab.texts(css(".papers .who")) == ["", "", ""]
}

const yamada = "山田 太郎,1-2-3,2,090-1111-2222,杖,○"
const all_four = "山田 太郎 2 people · 090-1111-2222 Needs help 杖"

test "a no under a surname, or under no name, holds back the household at that door" {
  for name in ["山田", ""] {
    tab = open_with([yamada, "{name},1-2-3,,,,×"])
    expect details_in(tab) == ["", ""]
    expect tab.is_visible("2 households") and tab.is_visible("1 round, 13 min")

    go(tab, "Households")
    expect tab.has_text(css(".notes:first-child p"), "held back for the others too")
    expect tab.texts(css(".notes:first-child li"))
      == [if name.is_empty() { "山田 太郎 Lines 2, 3" } else { "山田 太郎 and 山田 Lines 2, 3" }]
  }

  expect details_in(open_with([yamada, "山田,1-2-3,,,,氏名のみ"])) == ["山田 太郎", "山田"]
}

test "a relative's no, a blank, and a surname's no at the next room hold nothing back" {
  expect details_in(open_with([yamada, "山田 キヨ,1-2-3,,,,×"])) == [all_four, ""]
  expect details_in(open_with([yamada, "山田,1-2-3,,,,"])) == [all_four, ""]

  in_room = yamada.replace("1-2-3", "1-2-3 梅荘101")
  expect details_in(open_with([in_room, "山田,1-2-3 梅荘102,,,,×"])) == [all_four, ""]
}

const with_second_consent = "{usual_headings},同意（電話）"

test "a no or an only in a second consent column stops the whole row" {
  for answer in ["×", "氏名のみ"] {
    tab = open_with(["{yamada},{answer}"], headings: with_second_consent)
    expect details_in(tab) == [""]
    expect tab.is_visible("1 round, 10 min")

    go(tab, "Households")
    expect tab.has_text(css(".notes:first-child p"), "a column that can only object")
    expect tab.texts(css(".notes:first-child li")) == ["山田 太郎 Line 2"]
  }
}

test "a yes, a blank or a date in a second consent column is ignored" {
  expect details_in(open_with(["{yamada},○"], headings: with_second_consent)) == [all_four]
  expect details_in(open_with(["{yamada},"], headings: with_second_consent)) == [all_four]
  expect details_in(open_with([yamada.replace("○", ",○")], headings: with_second_consent)) == [""]

  dated = open_with(["{yamada},2026/4/1"], headings: "{usual_headings},同意日")
  expect details_in(dated) == [all_four]
  go(dated, "Households")
  expect dated.count(css(".notes")) == 0
}

test "two consent columns give an answer only if they mean the same" {
  tab = open_with(
    [
      "山田 太郎,1-2-3,090-1111-2222,○,可",
      "佐藤 花,1-2-4,090-3333-4444,○,",
      "鈴木 一,1-2-5,090-5555-6666,○,×",
      "林 直子,1-2-6,090-7777-8888,氏名のみ,名前だけ",
    ],
    headings: "氏名,住所,電話,同意,同意",
  )
  expect details_in(tab) == ["山田 太郎 090-1111-2222", "", "", "林 直子"]

  go(tab, "Households")
  expect tab.has_text(css(".notes p"), "The consent wasn’t understood")
  expect tab.texts(css(".notes li")) == ["佐藤 花 Line 3", "鈴木 一 Line 4"]
}

test "anything but a blank or なし under 同意撤回 stops its row" {
  tab = open_with(
    [
      "山田,1-1-1,090-0000-0001,○,あり",
      "林,1-1-2,090-0000-0002,○,なし",
      "森,1-1-3,090-0000-0003,○,2027/1/5",
      "岡,1-1-4,090-0000-0004,○,",
      "原,1-1-5,090-0000-0005,,なし",
      "谷,1-1-6,090-0000-0006,○,×",
    ],
    headings: "氏名,住所,電話,同意,同意撤回",
  )
  expect details_in(tab) == ["", "林 090-0000-0002", "", "岡 090-0000-0004", "", ""]

  go(tab, "Households")
  expect tab.texts(css(".notes li")) == ["山田 Line 2", "森 Line 4", "谷 Line 7"]
}

test "an emergency contact isn't printed as part of the household" {
  tab = open_with(
    ["山田 太郎,1-1-1,,○,佐藤 花子,090-0000-0009", "佐藤 花子,1-1-3,090-0000-0009,×,,"],
    headings: "氏名,住所,電話,同意,氏名（緊急連絡先）,電話（緊急連絡先）",
  )
  expect details_in(tab) == ["山田 太郎", ""]
  expect tab.texts(css(".sheet td.where")) == ["1-1-1", "1-1-3"]
  for private in ["佐藤", "0009"] { expect not tab.has_text(css(".papers"), private) }
}

test "a no in the help column isn't printed as a need, and takes no extra time" {
  tab = open_with([
    "a,1-1-1,,,ない,○",
    "b,1-1-2,,,特に無し,○",
    "c,1-1-3,,,なし。,○",
    "d,1-1-4,,,✖,○",
    "e,1-1-5,,,\u{ff0f},○",
    "f,1-1-6,,,歩けない,○",
  ])
  set_teams(tab, 1)
  tab.click("Next: Print")
  expect tab.texts(css(".sheet .who")) == ["a", "b", "c", "d", "e", "f Needs help 歩けない"]
  expect tab.is_visible("1 round, 25 min")
}

test "a ditto is a need only below a need, and repeats no words, people or phone" {
  tab = open_with([
    "山田 太郎,1-2-3,2,090-1111-2222,なし,○",
    "佐藤 花,1-2-4,\u{3003},\u{3003},\u{3003},○",
    "鈴木 一,1-2-5,1,,人工透析,×",
    "林 直子,1-2-6,1,,同上,○",
    "森 正人,1-2-7,1,,\u{3003},○",
  ])
  set_teams(tab, 1)
  expect details_in(tab) == [
    "山田 太郎 2 people · 090-1111-2222",
    "佐藤 花",
    "",
    "林 直子 1 person Needs help",
    "森 正人 1 person Needs help",
  ]
  expect tab.is_visible("1 round, 36 min")
  for word in ["人工透析", "同上", "\u{3003}"] { expect not tab.has_text(css(".papers"), word) }
}
