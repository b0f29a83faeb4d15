import test_tabs { css, open_tab }
import ./helpers { go, open_sample, open_with, set_teams }

with test_tabs

test "the page opens on a welcome and an empty roster" {
  tab = open_tab("/")
  expect tab.texts(css("h1")) == ["Roster to Doorknock Sheets"]
  expect tab.texts(css(".spellings b")) == ["1-2-3"]
  expect tab.value(css("#roster")) == ""
}

test "with no roster, each later step leads back to the first" {
  tab = open_tab("/")
  for step in ["Addresses", "Households", "Rounds", "Print"] {
    go(tab, step)
    tab.click("Paste a roster")
    expect tab.is_visible(css("#roster"))
  }
}

// README.md shows this roster and these papers, so change them together.
test "a small roster gives two check sheets, a master list and an unclear list" {
  tab = open_with([
    "山田 花子,一丁目二番三号,2,090-0000-0001,車椅子,○",
    "林 実,１－２－１０,1,090-0000-0002,,×",
    "森 一郎,1丁目2-5 梅荘201,3,,,氏名のみ",
    "岡 愛,1-2-5-101,1,,,○",
    "山田花子,1-2-3,,,,",
    "原 誠,1丁目5番,2,,,○",
  ])
  set_teams(tab, 2)
  expect tab.texts(css(".step-result"))
    == ["6 rows", "1 unclear", "5 households", "2 rounds, ≤ 10 min", "2 check sheets"]
  expect tab.texts(css(".minutes")) == ["10 min", "9 min"]

  go(tab, "Print")
  expect tab.texts(css(".sheet :is(td.stop, td.where, .who)")) == [
    "A1",
    "1-2-3",
    "山田 花子 2 people · 090-0000-0001 Needs help 車椅子",
    "B1",
    "1-2-5 101 梅荘",
    "岡 愛 1 person",
    "B2",
    "1-2-5 201 梅荘",
    "森 一郎",
    "B3",
    "1-2-10",
    "",
  ]
  expect tab.texts(css(".everyone .where"))
    == ["1-2-3", "1-2-5 梅荘 101", "1-2-5 梅荘 201", "1-2-10"]
  expect tab.texts(css(".unclear :is(td.stop, .where b, .who)"))
    == ["7", "1丁目5番", "原 誠 2 people"]
  expect tab.texts(css(".place-names li")) == ["梅荘 Line 4"]
}

// The sample has 55 rows, of which 4 are repeats. Of the 48 households with a clear address, 10
// need help, which makes 48 × 3 + 10 × 7 = 214 minutes. Round B is 12 × 3 + 3 × 7.
test "the sample goes from paste to paper" {
  set_time_limit(120s)
  tab = open_sample()
  expect tab.texts(css(".step-result"))
    == ["55 rows", "3 unclear", "51 households", "4 rounds, ≤ 57 min", "4 check sheets"]

  tab.click("Next: Addresses")
  tab.type("Address on line 39", "1-3-7")
  tab.press("enter")
  tab.click("Next: Households")
  tab.click("Next: Rounds")
  tab.click("One more team")
  tab.click("Next: Print")
  expect tab.count(css(".sheet")) == 5
  expect tab.count(css(".sheet td.stop")) == 49
  expect tab.texts(css(".unclear td.stop")) == ["30", "46"]
  expect tab.has_text(css(".papers"), "近藤 武")
  for private in ["小林", "在宅酸素", "山口", "認知症", "福田", "阿部", "班長", "090-0000-0120"] {
    expect not tab.has_text(css(".papers"), private)
  }
}

test "every step fits a phone" {
  set_time_limit(120s)
  tab = open_tab("/")
  tab.resize(390, 800)
  expect not tab.overflows_horizontally(css("html"))
  tab.click("Try a sample neighborhood")
  for step in ["Roster", "Addresses", "Households", "Rounds", "Print"] {
    go(tab, step)
    expect not tab.overflows_horizontally(css("html"))
  }
}

test "clicking and typing at random breaks nothing" {
  set_time_limit(120s)
  open_sample().run_random_steps(60)
}

test "switching to Japanese keeps the roster, and the sheets are in Japanese too" {
  tab = open_sample()
  tab.click("日本語")
  go(tab, "印刷")
  expect tab.texts(css(".paper h2"))
    == ["Aコース", "Bコース", "Cコース", "Dコース", "本部用一覧", "住所不明リスト"]
  expect tab.texts(css(".sheet .block-start"))[0] == "桜ヶ丘 1丁目1番"
  tab.click("English")
  expect tab.is_visible("55 rows")
}

test "Back and Forward show the latest roster, and none once it's cleared" {
  set_time_limit(120s)
  tab = open_with(
    ["山田,1-1-1,090-0000-0001,○", "林,1丁目5番,090-0000-0002,○"],
    headings: "氏名,住所,電話,同意",
  )
  tab.click("日本語")
  tab.type(css("#roster"), tab.value(css("#roster")).replace("0001,○", "0001,×"))
  go(tab, "住所")
  tab.type(css(".correction input"), "1-5-2")
  tab.press("enter")

  tab.back()
  go(tab, "Print")
  expect tab.texts(css(".sheet :is(td.where, .who)")) == ["1-1-1", "", "1-5-2", "林 090-0000-0002"]

  go(tab, "Roster")
  tab.type(css("#roster"), "{tab.value(css("#roster"))}\n森,1-1-4,,○")
  tab.forward()
  go(tab, "名簿")
  expect tab.value(css("#roster")).lines()[1..]
    == ["山田,1-1-1,090-0000-0001,×", "林,1-5-2,090-0000-0002,○", "森,1-1-4,,○"]

  tab.click("消去")
  tab.click(css("dialog .danger"))
  tab.back()
  expect tab.value(css("#roster")) == ""
}

type Move = write | erase | switch_language | back | forward | reload

// The tab's history has a page in each language, and the one that it's on is the second.
fn expect_latest_after(moves: [Move]) {
  tab = open_with(["林,1-1-1"])
  var latest = tab.value(css("#roster"))
  tab.click("日本語")
  var at = 1, last = 1
  for count, move in moves {
    match move {
      :write | :erase => {
        latest = if move is :write { "森,1-1-{count + 1}" } else { "" }
        tab.type(css("#roster"), latest)
      }
      :switch_language => {
        tab.click(css(".masthead a"))
        (at, last) = (at + 1, at + 1)
      }
      :back => if at > 0 {
        tab.back()
        at -= 1
      }
      :forward => if at < last {
        tab.forward()
        at += 1
      }
      :reload => tab.reload()
    }

    expect tab.value(css("#roster")) == latest
  }
}

test "the roster is the one last typed, however the tab moves among its pages" {
  set_time_limit(120s)
  (change, move) =
    (each(Move.write, Move.erase), each(Move.switch_language, Move.reload, Move.back))
  expect_latest_after([change, move, :back, :write, :forward, change, :back, :forward, :reload])
}

test "an older roster doesn't come back for one that wasn't kept" {
  tab = open_with(["林,1-1-1"])
  tab.click("日本語")
  tab.set_storage_full(true)
  tab.type(css("#roster"), "森,1-1-2")
  tab.back()
  expect tab.value(css("#roster")) == ""
}

test "a roster that the browser won't keep outlasts Back and Forward" {
  tab = open_tab("/")
  tab.click("日本語")
  tab.set_storage_full(true)
  tab.type(css("#roster"), "森,1-1-2")
  tab.back()
  tab.forward()
  expect tab.value(css("#roster")) == "森,1-1-2"
}
