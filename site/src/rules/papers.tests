import ./columns
import ./roster
import ./rounds { Settings }

fn papers_for(rows: Str, settings: Settings) -> Papers {
  entries = roster.entries_of(columns.sections_of("氏名,住所,人数,電話,要支援,同意\n{rows}"))
  of(plan.make(plan.households_of(entries), settings))
}

test "each detail goes to its own place on the line" {
  shared = papers_for("林,1-1-1,2,111,杖,○", Settings {}).sheets[0][0].shared
  expect shared == Shared { names: ["林"], people: ["2"], phones: ["111"], help: ["杖"] }
}

test "an unclear address is quoted only with full consent" {
  unclear = papers_for("林,1-1-1 車椅子,,,,○\n森,1-1-2 車椅子,,,,氏名のみ", Settings {}).unclear
  expect unclear.map(line => line.as_written) == ["1-1-1 車椅子", ""]
  expect unclear[1].doubt.numbers == [1, 1, 2] and unclear[1].shared.names == ["森"]
}

table Answer | cell: Str  | keeps_phone_private: Bool {
  yes        | "○"        | false
  phone_only | "電話のみ" | false
  name_only  | "氏名のみ" | true
  blank      | ""         | true
  no         | "×"        | true
  unsure     | "確認中"   | true
}

// There are few of each, so that rows often repeat a household. House 0 is an unclear address.
type Few = Int where 0 <= it <= 3
data Resident { name: Few, house: Few, needs_help: Bool, answer: Answer }

fn rows_for(residents: [Resident], private_phone: Str) -> Text {
  residents
    .map(resident => {
      phone = if resident.answer.keeps_phone_private { private_phone } else { "111" }
      help = if resident.needs_help { "杖" } else { "" }
      "住民{resident.name},1-1-{resident.house},2,{phone},{help},{resident.answer.cell}"
    })
    .join("\n")
}

test "changing a private detail changes nothing on paper" (
  residents: List<Resident>,
  settings: Settings,
) {
  expect papers_for(rows_for(residents, "222"), settings)
    == papers_for(rows_for(residents, "333"), settings)
}

test "the papers have one line for each name at each house" (
  residents: List<Resident>,
  settings: Settings,
) {
  papers = papers_for(rows_for(residents, "222"), settings)
  distinct = Set.of(residents.map(resident => (resident.house, resident.name))).keys()
  houses = papers.sheets.flatten().map(line => line.address.lot.number)
  expect houses == distinct.map(pair => Int(pair.0)).filter(house => house > 0).sorted()
  expect papers.unclear.size == distinct.count(pair => pair.0 == 0)
}

test "the numbers that are missing from an unclear address are marked" {
  unclear = papers_for("林,2丁目5番\n森,どこか", Settings {}).unclear
  expect unclear.map(line => line.known()) == ["2-5-?", "?-?-?"]
}
