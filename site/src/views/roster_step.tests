import test_tabs { css, open_tab }
import ../helpers { go, open_with, set_teams }

with test_tabs

test "pasted columns are named, and a missing consent column can be chosen" {
  tab = open_tab("/")
  tab.type(css("#roster"), "林 実,1-1-1,○")
  expect tab.value("Column 1, from line 1") == "full_name"
  expect tab.is_disabled("Column 2, from line 1")
  expect tab.count(css(".alert.warning")) == 1

  tab.type("Column 3, from line 1", "Consent")
  expect tab.value(css("#roster")) == "氏名,住所,同意\n林 実,1-1-1,○"
  expect tab.count(css(".alert.warning")) == 0
}

test "a column that can only object says so, until it's given a role" {
  tab = open_tab("/")
  tab.type(css("#roster"), "氏名,住所,同意,同意（電話）,会費\n林,1-1-1,○,×,×")
  expect tab.texts(css("li:has(.only-objects) b")) == ["同意（電話）"]
  expect tab.has_text(css(".only-objects"), "This column can only object.")

  tab.click("日本語")
  expect tab.has_text(css(".only-objects"), "この列は不同意だけを読み取ります。")
  tab.type("1行目からの4列目", "同意")
  expect tab.count(css(".only-objects")) == 0
}

test "a column for withdrawals says how it's read, in either language" {
  tab = open_with(["林,1-1-1,○,あり,"], headings: "氏名,住所,同意,同意撤回,同意日")
  expect tab.texts(css("li:has(.withdraws) b")) == ["同意撤回"]
  expect tab.texts(css("li:has(.only-objects) b")) == ["同意日"]
  expect tab.has_text(css(".withdraws"), "Anything else, even a date, makes the whole row a no.")

  tab.click("日本語")
  expect tab.has_text(css(".withdraws"), "日付でも行全体を不同意とします。")
}

test "a column with an unknown remark has a warning, in either language, and a known one has none" {
  tab = open_with(
    ["山田 太郎,1-1-1,,○,佐藤 花子,090-0000-0009"],
    headings: "氏名（漢字）,住所（自宅）,電話（携帯）,同意,氏名（緊急連絡先）,電話（緊急連絡先）",
  )
  expect tab.texts(css("li:has(.unread) b")) == ["氏名（緊急連絡先）", "電話（緊急連絡先）"]
  expect tab.value("Column 5, from line 1") == "unused"
  expect tab.texts(css(".unread"))[0]
    .starts_with("This column isn’t read until you choose its role")

  tab.click("日本語")
  expect tab.texts(css(".unread"))[0].ends_with("列の内容を選ぶまで、この列は読み取りません。")
}

test "a column with an unknown remark is printed once its role is chosen, and its warning goes" {
  tab = open_with(["林,1-1-2,090-0000-0002,○"], headings: "氏名,住所,電話（日中）,同意")
  expect tab.count(css(".unread")) == 1
  go(tab, "Print")
  expect tab.texts(css(".sheet .who")) == ["林"]

  go(tab, "Roster")
  tab.type("Column 3, from line 1", "Phone")
  expect tab.count(css(".unread")) == 0
  go(tab, "Print")
  expect tab.texts(css(".sheet .who")) == ["林 090-0000-0002"]
}

test "a column that isn't read can still object, or be for withdrawals" {
  tab = open_with(
    ["山田,1-1-1,○,×,", "林,1-1-2,○,,済", "森,1-1-3,○,090-0000-0003,なし"],
    headings: "氏名,住所,同意,電話（同意）,電話（撤回）",
  )
  expect tab.texts(css("li:has(.unread) b")) == ["電話（同意）", "電話（撤回）"]
  expect tab.texts(css("li:has(.only-objects) b")) == ["電話（同意）"]
  expect tab.texts(css("li:has(.withdraws) b")) == ["電話（撤回）"]

  set_teams(tab, 1)
  go(tab, "Households")
  expect tab.has_text(css(".notes:nth-child(1) p"), "a column that can only object")
  expect tab.has_text(css(".notes:nth-child(2) p"), "a column for withdrawals")
  expect tab.texts(css(".notes li")) == ["山田 Line 2", "林 Line 3"]

  go(tab, "Print")
  expect tab.texts(css(".papers .who")) == ["", "", "森", "", "", "森"]
}

test "an address column with an unknown remark gives no rounds until its role is chosen" {
  tab = open_with(["山田,1-1-1,○", "林,1-1-2,×"], headings: "氏名,住所（番地まで）,同意")
  expect tab.texts(css("li:has(.unread) b")) == ["住所（番地まで）"]
  set_teams(tab, 1)
  go(tab, "Print")
  expect tab.count(css(".sheet")) == 0
  expect tab.texts(css(".unclear :is(td.stop, .where b, .who)"))
    == ["2", "?-?-?", "山田", "3", "?-?-?", ""]

  go(tab, "Roster")
  tab.type("Column 2, from line 1", "Address")
  expect tab.value(css("#roster")).lines()[0] == "氏名,住所,同意"
  go(tab, "Print")
  expect tab.texts(css(".sheet :is(td.where, .who)")) == ["1-1-1", "山田", "1-1-2", ""]
}

test "a group column can be chosen, and says that its number is printed without consent" {
  tab = open_tab("/")
  tab.type(css("#roster"), "氏名,住所,区分,班名\n林,1-1-1,3,桜")
  expect tab.value("Column 4, from line 1") == "group"
  expect tab.has_text(css(".about-group"), "with or without consent. Only its number is printed")

  tab.type("Column 3, from line 1", "Group")
  expect tab.value(css("#roster")) == "氏名,住所,班,班名\n林,1-1-1,3,桜"
  expect tab.texts(css(".about-group")).map(note => note.contains("is ignored")) == [false, true]

  tab.click("日本語")
  expect tab.texts(css(".about-group"))[0].contains("同意の有無にかかわらず")
}

test "the page says how to mark a leader, in either language" {
  tab = open_tab("/")
  expect tab.texts(css(".leader-guide kbd")) == ["班長", "組長", "leader"]
  expect tab.has_text(css(".leader-guide"), "alone in a cell, in a column that’s “Not used”")

  tab.click("日本語")
  expect tab.has_text(css(".leader-guide"), "「使わない」になっている列に、このどれか一語だけ")
  expect tab.has_text(css(".leader-guide"), "同意がない項目は、手書き用の空欄")
}

test "the roster outlasts a reload, and no other tab can read it" {
  tab = open_tab("/")
  tab.type(css("#roster"), "林,1-1-1")
  tab.reload()
  expect tab.value(css("#roster")) == "林,1-1-1"
  expect open_tab("/").value(css("#roster")) == ""
}

test "the page says so while the browser won't keep the roster" {
  tab = open_tab("/")
  tab.set_storage_full(true)
  tab.type(css("#roster"), "林,1-1-1")
  expect tab.count(css(".not-kept")) == 1
  tab.set_storage_full(false)
  tab.type(css("#roster"), "林,1-1-2")
  expect tab.count(css(".not-kept")) == 0
}

test "clearing a real roster asks first, and then forgets it" {
  tab = open_tab("/")
  tab.type(css("#roster"), "林,1-1-1")
  tab.click("Clear")
  tab.click("Cancel")
  expect tab.value(css("#roster")) == "林,1-1-1"

  tab.click("Clear")
  tab.click(css("dialog .danger"))
  tab.reload()
  expect tab.value(css("#roster")) == ""
}

test "the sample says that it's a sample, and clears at once" {
  tab = open_tab("/")
  tab.click("Try a sample neighborhood")
  expect tab.has_text(css(".alert"), "everyone in it is invented")
  tab.click("Clear")
  expect tab.value(css("#roster")) == ""
}
