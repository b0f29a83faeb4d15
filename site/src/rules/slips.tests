import ./privacy { Column, Resident, cells_in, papers_under, starting_with }
import ./rosters {
  Answer, consent_under, doors_on, entries_in, full_roster, nothing, papers_in, unclear_on,
}
import ./rounds { Settings }

test "a row whose cells have slipped gives no consent" {
  entries = entries_in("氏名,住所,要支援,同意\n山田,1-2-3,梅荘201,あり,×")
  expect entries[0].consent == :unreadable
}

test "a long row objects even if its list has only a column that can object" {
  expect entries_in("氏名,住所,同意（電話）\n山田,1-2-3,梅荘201,×")[0].consent == :unreadable
}

test "a no in a column that can only object doesn't make a short row's number of people a room" {
  entry = entries_in("氏名,住所,部屋番号,人数,同意日,同意,備考\n林,1-2-3,2,,×")[0]
  expect entry.address == "1-2-3 ?" and entry.vetoes == [:objection]
}

// Every one of these rows is short.
test consent_under {
  // The yes may be the next column's.
  "電話,同意,要支援", "×,あり"          => :unreadable
  "電話,同意,要支援", ",あり"           => :unreadable
  "電話,同意,会費", "確認中,○"          => :unreadable
  "電話,同意,連絡方法", ",電話のみ"     => :unreadable
  // The real answer may be further left.
  "電話,同意", "×"                      => :unreadable
  "人数,電話,要支援,同意", "氏名のみ"   => :unreadable
  "電話,同意,備考", "×,OK"              => :unreadable
  // What would be printed may be the next column's, which is private.
  "同意,電話,要支援", "電話のみ,透析"   => :unreadable
  "同意,要支援,備考", "○,会費未納"      => :unreadable
  // Each of two consent columns is doubted like that.
  "同意,備考,同意,要支援", "○,班長,○"   => :unreadable
  "同意,備考,電話,同意", ",,×"          => :unreadable
  // In these, leaving off the last cells does no harm.
  "電話,同意,備考", "111,○"             => :everything
  "同意,電話,要支援", "○,111"           => :everything
  "同意,電話,要支援", "氏名のみ,111"    => :only([:name])
  "同意,電話,要支援", "電話のみ,"       => :only([:phone])
  "要支援,電話,同意,備考", "なし,111,○" => :everything
  "電話,同意,会費", "111,×"             => :refused
  "電話,同意,会費", "111"               => :unrecorded
}

test "a short row keeps its room if its answer is in place, or the number can't be of people" {
  headings = "氏名,住所,部屋番号,人数,同意,備考"
  papers = papers_in("{headings}\n林,1-2-3,5,2,○\n森,1-2-3,6,2,×\n岡,1-2-3,201")
  expect doors_on(papers).map(door => door.0) == ["1-2-3 5", "1-2-3 6", "1-2-3 201"]
}

test "a number of people that has slipped into the address isn't printed as a room" {
  papers = papers_in("氏名,住所,部屋番号,人数,同意\n林,1-2-3,2,×")
  expect unclear_on(papers) == [(2, "1-2-3", nothing)]
}

test "a number of people that has slipped into the address isn't printed as a district" {
  unclear = papers_in(full_roster("林,5,111,,×\n森,2-5,,,,×")).unclear
  expect unclear.map(line => line.known()) == ["?-?-?", "2-5-?"]
}

type Slip = missing | extra_blank | doubled | cut_short

// The first resident's row slips at the given column.
fn expect_private_despite(slip: Slip, column: Column, residents: [Resident], order: [Column]) {
  at = order.find(column) else panic("every column is in the order")
  papers = [0, 1].map(world => {
    var rows = cells_in(world, residents, order)
    edit row = rows[0]
    match slip {
      :missing => row.remove_range(at, at + 1)
      :extra_blank => row.insert(at, "")
      :doubled => row.insert(at, copy row[at])
      :cut_short => row.truncate(at)
    }

    papers_under(order, rows, Settings {})
  })

  expect papers[0] == papers[1]
}

test "no private detail changes the papers if a row has a missing or an extra cell" (
  slip: Slip,
  column: Column,
  slipped: Resident,
  others: List<Resident>,
  first: List<Column>,
) {
  expect_private_despite(slip, column, [slipped].list() + others, starting_with(first))
}

test "no slip lets a private detail change the papers, whichever column is after the consent" {
  next = each(Column.people, Column.phone, Column.help, Column.dues, Column.group, Column.remarks)
  order = starting_with([:full_name, :address, :consent, next])
  for answer in Answer.all {
    resident = Resident { name: 1, house: 1, need: :marked, answer }
    for slip in Slip.all {
      for column in Column.all { expect_private_despite(slip, column, [resident], order) }
    }
  }
}

test "no slip lets a private detail change the papers, whichever column is beside the room's" {
  beside =
    each(Column.full_name, Column.people, Column.phone, Column.help, Column.group, Column.remarks)
  for first in [[Column.address, :room, beside], [Column.address, beside, :room]] {
    resident = Resident { name: 1, house: 1, need: :in_words, answer: :no }
    for slip in Slip.all {
      for column in Column.all {
        expect_private_despite(slip, column, [resident], starting_with(first))
      }
    }
  }
}
