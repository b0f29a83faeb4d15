import ./rosters { Answer, consent_under, papers_in }

// The claims compare what the cells were read as, so they can't tell which ones mean the same.
const same_answers: List<List<Text>> = [
  ["○", "可", "YES"],
  ["×", "不可"],
  ["", " "],
  ["氏名のみ", "名前だけ", "氏名と名前のみ"],
  ["氏名と電話のみ", "電話・名前だけ", "phone and name only"],
  ["電話のみ"],
  ["確認中", "氏名", "のみ"],
]

test "consent cells give their answer if they all mean the same, and otherwise aren't understood" {
  cells = same_answers.flatten()
  for synonyms in same_answers {
    for (one, other) in synonyms.flat_map(one => cells.map(other => (Text(one), Text(other)))) {
      meant = if synonyms.has(other) { consent.parse(synonyms[0]) } else { :unreadable }
      expect consent_under("同意,同意", "{one},{other}") == meant
      expect consent_under("同意,同意,電話,共有可否", "{one},{one},111,{other}") == meant
    }
  }
}

table Extra     | heading: Str             | can_object: Bool {
  for_phone     | "同意（電話）"           | true
  date          | "同意日"                 | true
  in_the_middle | "写真掲載の同意の有無"   | true
  spaced        | "同\u{3000}意 書"        | true
  turned_around | "不同意"                 | true
  english       | "Photo CONSENT"          | true
  wide          | "Ｃｏｎｓｅｎｔ (phone)" | true
  dues          | "会費"                   | false
  remarks       | "備考"                   | false
}

data ExtraCell { column: Extra, answer: Answer, is_first: Bool }

// 林 has a row under these columns, and agrees to everything in a second list.
fn expect_columns_kept(answer: Answer, extras: [ExtraCell]) {
  var headings = "氏名,住所,電話,同意", cells = "林,1-1-1,111,{answer.cell}"
  for extra in extras {
    (heading, cell) = (extra.column.heading, extra.answer.cell)
    headings = if extra.is_first { "{heading},{headings}" } else { "{headings},{heading}" }
    cells = if extra.is_first { "{cell},{cells}" } else { "{cells},{cell}" }
  }

  second_list = "氏名,住所,電話,同意\n林,1-1-1 梅荘101,222,○"
  is_stopped = extras.any(extra => {
    extra.column.can_object and extra.answer is not :yes | :blank | :unsure
  })

  meant = if is_stopped { Answer.no } else { answer }
  expect papers_in("{headings}\n{cells}\n{second_list}")
    == papers_in("氏名,住所,電話,同意\n林,1-1-1,111,{meant.cell}\n{second_list}")
}

test "a row has the papers of a no if any column about consent objects, and otherwise its own" (
  answer: Answer,
  extras: List<ExtraCell>,
) {
  expect_columns_kept(answer, extras)
}

test "each heading about consent, and no other, lets a no or an only stop a row of any answer" {
  for column in Extra.all {
    for (own, answer) in Answer.all.flat_map(a => Answer.all.map(b => (a, b))) {
      expect_columns_kept(own, [ExtraCell { column, answer, is_first: false }])
    }
  }
}

table Withdrawal | cell: Str   | is_one: Bool {
  blank          | ""          | false
  space          | "\u{3000}"  | false
  in_kana        | "なし"      | false
  mixed          | " 無し"     | false
  in_kanji       | "無"        | false
  yes            | "あり"      | true
  circle         | "○"         | true
  cross          | "×"         | true
  no             | "no"        | true
  only           | "電話のみ"  | true
  date           | "2027/1/5"  | true
  short_date     | "27-1-5"    | true
  ditto          | "同上"      | true
  more_words     | "なし→撤回" | true
}

const withdrawal_headings: [Str] = [
  "同意撤回",
  "撤回日",
  "同意（撤回）",
  "同意の撤\u{3000}回の有無",
  "電話（撤回）",
]

// A no here reaches a namesake at the same number, a longer name at the door, and a quoted address.
const within_reach =
  "氏名,住所,電話,同意\n林,1-1-1 梅荘101,222,○\n林 実,1-1-1,333,○\n林,2丁目,444,○"

test "a row that has withdrawn has the papers of a no, and one that hasn't has its own" {
  heading = withdrawal_headings[each(0..withdrawal_headings.size)]
  for (own, withdrawal) in Answer.all.flat_map(a => Withdrawal.all.map(b => (a, b))) {
    meant = if withdrawal.is_one { Answer.no } else { own }

    // The second of these lists has no address column, so one might be guessed.
    for (headings, cells) in [("氏名,住所,電話", "林,1-1-1,111"), ("氏名,電話", "林,111")] {
      list = "{headings},同意,{heading}\n{cells},{own.cell},{withdrawal.cell}"
      expect papers_in("{within_reach}\n{list}")
        == papers_in("{within_reach}\n{headings},同意\n{cells},{meant.cell}")
    }
  }
}

test "a list of withdrawals needs no consent column, even if its row has a cell too many" {
  for cells in ["あり", ",あり"] {
    expect papers_in("{within_reach}\n氏名,同意撤回\n林,{cells}")
      == papers_in("{within_reach}\n氏名,同意\n林,×")
  }
}
