import ./rosters { Answer, doors_on, full_roster, nothing, papers_in, phones_on, unclear_on }
import ./sharing { Shared }

const yamada = "山田 太郎,1-2-3 梅荘101,2,090-1111-2222,杖,○"

const all_four = Shared {
  names: ["山田 太郎"],
  people: ["2"],
  phones: ["090-1111-2222"],
  help: ["杖"],
}

test "a no counts even if its row leaves off the room, or the building too" {
  no_room = papers_in(full_roster("{yamada}\n山田 太郎,1-2-3 梅荘,,,,×"))
  expect doors_on(no_room) == [("1-2-3 梅荘 101", nothing)]
  expect unclear_on(no_room) == [(3, "1-2-3", nothing)]

  no_building = papers_in(full_roster("{yamada}\n山田 太郎,1-2-3,,,,×"))
  expect doors_on(no_building) == [("1-2-3", nothing), ("1-2-3 梅荘 101", nothing)]
}

test "a limited yes with an unreadable address narrows a full one" {
  papers = papers_in(full_roster("{yamada}\n山田太郎,2001/2/3,,,,氏名のみ"))
  expect doors_on(papers) == [("1-2-3 梅荘 101", Shared { ..nothing, names: ["山田 太郎"] })]
  expect unclear_on(papers) == [(3, "?-?-?", Shared { ..nothing, names: ["山田太郎"] })]
}

test "a no counts between unclear rows that are spelled differently, and stops the quoting" {
  papers = papers_in(full_roster("林,2丁目5番 角の家,2,111,杖,○\n林様,二丁目五番,,,,×"))
  expect unclear_on(papers) == [(2, "2-5-?", nothing), (3, "2-5-?", nothing)]
}

test "a no counts even if its row has too few commas, or too many" {
  for commas in 1..=6 {
    papers = papers_in(full_roster("{yamada}\n山田 太郎,1-2-3 梅荘101{",".repeat(commas)}×"))
    expect doors_on(papers) == [("1-2-3 梅荘 101", nothing)]
  }
}

test "a no counts if its name has another form of a kanji" {
  for (old_form, usual) in [
    ("𠮷田 惠", "吉田 恵"), ("德永 眞", "徳永 真"), ("冨澤 龍", "富沢 竜"),
  ] {
    papers = papers_in(full_roster("{old_form},1-2-3,2,111,杖,○\n{usual},1-2-3,,,,×"))
    expect doors_on(papers) == [("1-2-3", nothing)]
  }
}

test "a no counts if its name or its town is a ditto" {
  named = papers_in(full_roster("{yamada}\n同上,同上,,,,×"))
  expect doors_on(named) == [("1-2-3 梅荘 101", nothing)]

  in_town = papers_in(full_roster("林,桜台1-2-3,,111,,○\n林,\u{3003}1-2-3,,,,×"))
  expect doors_on(in_town) == [("桜台1-2-3", nothing)]
}

test "a no at another building number is someone else's" {
  papers = papers_in(full_roster("{yamada}\n山田 太郎,2-5-1,,,,×"))
  expect doors_on(papers) == [("1-2-3 梅荘 101", all_four), ("2-5-1", nothing)]
}

test "a blank under the same name neither objects nor borrows the yes" {
  papers = papers_in(full_roster("{yamada}\n山田 太郎,1-2-3 梅荘,2,,,"))
  expect doors_on(papers) == [("1-2-3 梅荘 101", all_four)]
  expect unclear_on(papers) == [(3, "1-2-3", nothing)]
}

// `building` is the same for clear addresses with the same town and numbers, and `door` for those
// that are the same in every part. Both are none if it's unclear.
pub table Home  | written: Str                    | building: Int? | door: Int? {
  room          | "桜台1-2-3 梅荘101"             | 1              | 1
  room_in_kanji | "桜台一丁目二番三号 梅荘一〇一" | 1              | 1
  next_room     | "桜台1-2-3 梅荘102"             | 1              | 2
  next_floor    | "桜台1-2-3 梅荘2階101"          | 1              | 3
  next_building | "桜台1-2-3 松荘101"             | 1              | 4
  house         | "桜台1-2-3"                     | 1              | 5
  next_number   | "桜台1-2-4"                     | 2              | 6
  next_block    | "桜台1-3-3"                     | 3              | 7
  next_area     | "桜台2-2-3"                     | 4              | 8
  next_town     | "緑町1-2-3"                     | 5              | 9
  no_room       | "桜台1-2-3 梅荘"                | none           | none
  no_number     | "桜台2丁目5番"                  | none           | none
  date          | "2001/2/3"                      | none           | none
}

pub table Name | written: Str | person: Int? {
  yamada       | "山田 太郎"  | 1
  yamada_sama  | "山田太郎様" | 1
  hayashi      | "林"         | 2
  relative     | "山田 キヨ"  | 3
  surname      | "山田様"     | 4
  given_name   | "太郎"       | 5
  nameless     | ""           | none
}

table may_stand_for(short: Name, long: Name) -> Bool {
  :nameless | _                                    => true
  :surname  | :yamada or :yamada_sama or :relative => true
  _         | _                                    => false
}

pub data Filed { name: Name, home: Home, answer: Answer }

fn may_be_one_person(a: Filed, b: Filed) -> Bool {
  if a.name.person is not none and a.name.person == b.name.person {
    return a.home.building is none or b.home.building is none or a.home.building == b.home.building
  }

  a.home.door is not none
    and a.home.door == b.home.door
    and (may_stand_for(a.name, b.name) or may_stand_for(b.name, a.name))
}

// Each row has a phone of its own, so the papers show whose was printed.
fn expect_answers_kept(rows: [Filed]) {
  text = List.filled_by(rows.size, at => {
    "{rows[at].name.written},{rows[at].home.written},,{at},,{rows[at].answer.cell}"
  })

  papers = papers_in(full_roster(text.join("\n")))
  phones = phones_on(papers)
  for at, row in rows {
    answers = rows.filter(other => may_be_one_person(row, other)).map(other => other.answer)
    is_refused = answers.any(answer => answer is not :yes | :phone_only | :blank)
    expect phones.has("{at}") == (row.answer is :yes | :phone_only and not is_refused)

    line = papers.unclear.first_where(lost => lost.roster_line == at + 2) else continue
    is_limited = row.answer is not :yes or answers.any(answer => answer is not :yes | :blank)
    expect line.as_written == if is_limited { "" } else { row.home.written }
  }
}

test "a row is printed just when it agrees, and no row that may be the same person objects" (
  rows: List<Filed>,
) {
  expect_answers_kept(rows)
}

test "a no holds back a namesake's yes just where they may be one person, at any two addresses" {
  for first in Home.all {
    for second in Home.all {
      expect_answers_kept([
        Filed { name: :yamada, home: first, answer: :yes },
        Filed { name: :yamada_sama, home: second, answer: :no },
      ])
    }
  }
}

test "an objection holds back a yes just where they may be one person, under any two names" {
  for (agreeing, objecting) in Name.all.flat_map(a => Name.all.map(b => (a, b))) {
    for home in Home.all {
      for answer in [Answer.no, :name_only, :phone_only, :unsure, :blank] {
        expect_answers_kept([
          Filed { name: agreeing, home: :room, answer: :yes },
          Filed { name: objecting, home, answer },
        ])
      }
    }
  }
}
