import ./corrections
import ./privacy { Resident }
import ./rosters { doors_on, entries_in, full_roster, households_in, papers_in }
import ./sharing { Shared, shared_by }

test "a ditto repeats an address, but not a consent" {
  entries = entries_in("住所,同意\n1-2-3,○\n同上,\u{3003}\n\u{3003},")
  expect entries.map(entry => entry.address) == ["1-2-3", "1-2-3", "1-2-3"]
  expect entries.map(entry => entry.consent) == [:everything, :unreadable, :unrecorded]
}

test "a ditto works in each of an address's columns, and takes only the name out" {
  text = "氏名,町名,番地,建物名,部屋\n山田花子,桜台,1-2-3,山田花子,101\n森,同上,同上,同上,102\n岡,同上,1-2-4,,"
  expect entries_in(text)[1..].map(entry => entry.address)
    == ["桜台 1-2-3 同上? 102号室", "桜台 1-2-4"]
}

test "a ditto doesn't repeat what may have slipped in the row above" {
  entries = entries_in("班,氏名,人数,住所,部屋,年齢\n1,5,1-2-3,85\n1,同上,2,1-2-3,同上,")
  expect entries[1].name == "同上"
  expect entries_in("氏名,住所,部屋,人数\n林,1-2-3,2\n森,同上,同上,1")[1].address == "1-2-3 同上?"
}

test "a ditto for help goes by its own column, and is read as it stands if it has more words" {
  text = "住所,要支援,支援内容,電話,携帯\na,なし,杖,1,2\nb,同上,なし,同上,3\nc,酸素,同上,,\nd,同上,同上 杖,,"
  expect entries_in(text).map(entry => entry.help) == ["杖", none, "酸素", "同上 杖"]
  expect entries_in(text)[1].phone == "3"
}

test "a doubtful ditto is a need, even below a no" {
  for cell in ["同上?", "同上？"] {
    expect entries_in("住所,要支援\na,なし\nb,{cell}")[1].help is not none
  }
}

test "a ditto that means no doesn't put a short row's consent in doubt" {
  entry = entries_in("住所,要支援,同意,備考\n1-1-1,なし,○,\n1-1-2,同上,○")[1]
  expect entry.help is none and entry.consent is :everything
}

test "a ditto doesn't print what the row above keeps private" {
  quoted = papers_in(full_roster("林,1-2-3 入院中,,,,×\n森,同上,,,,○"))
  expect quoted.unclear.map(line => line.known()) == ["1-2-3", "1-2-3"]

  named = papers_in(full_roster("山田 花子,1-2-3 山田花子 201,,,,×\n森,同上,,,,○"))
  expect doors_on(named) == []
}

data Dittos { name: Bool, town: Bool, address: Bool }

test "a roster has the same sheets with dittos as with everything written out" (
  rows: List<(Resident, Bool, Dittos)>,
) {
  var written = "", with_dittos = ""
  var above: (Text, Text, Text) = ("", "", "")
  for (resident, is_next_door, dittos) in rows {
    (name, town) = ("住民{resident.name}", if is_next_door { "緑町" } else { "桜台" })
    address = "{town}1-1-{resident.house}"
    rest = "2,111,,{resident.answer.cell}\n"
    written.add("{name},{address},{rest}")

    with_dittos.add(if dittos.name and name == above.0 { "同上," } else { "{name}," })
    with_dittos.add(
      if dittos.address and address == above.2 {
        "同上,{rest}"
      } else if dittos.town and town == above.1 {
        "\u{3003}1-1-{resident.house},{rest}"
      } else {
        "{address},{rest}"
      }
    )

    above = (copy name, Text(town), copy address)
  }

  expect papers_in(full_roster(with_dittos)).sheets == papers_in(full_roster(written)).sheets
}

table HelpCell | written: Str | is_need: Bool? {
  blank        | ""           | false
  no           | "なし"       | false
  words        | "人工透析"   | true
  ditto        | "同上"       | none
  mark         | " \u{3003}"  | none
}

// A row that isn't whole has left off its remarks, or has a cell too many.
type Width = whole | short | long
data Neighbor { help: HelpCell, repeats_figures: Bool, width: Width, is_clear: Bool }
type FewNeighbors = List<Neighbor> where it.size <= 6

// Each row has a name, a number of people and a phone of its own.
fn roster_of(neighbors: [Neighbor]) -> Text {
  var text = "氏名,住所,同意,備考,人数,電話,要支援,メモ"
  for at, one in neighbors {
    address = if one.is_clear { "1-1-{at + 1}" } else { "2丁目" }
    figures = if one.repeats_figures { "同上,\u{3003}" } else { "{at},0{at}" }
    ending = match one.width {
      :whole => ","
      :short => ""
      :long => ",,"
    }

    text.add("\n住民{at},{address},○,,{figures},{one.help.written}{ending}")
  }

  text
}

fn is_in_need(neighbors: [Neighbor], at: Int) -> Bool {
  neighbors[at].help.is_need
    else (at == 0 or neighbors[at - 1].width is not :whole or is_in_need(neighbors, at - 1))
}

// Whether each name needs help, and what's printed with it.
fn needs_in(text: Str) -> Map<Text, (Bool, Shared)> {
  Map.of(households_in(text), household => {
    (Text(household.name()), (household.needs_help(), shared_by(household)))
  })
}

test "a ditto passes on a whole row's no, and otherwise only that there's a need" (
  neighbors: FewNeighbors,
) {
  needs = needs_in(roster_of(neighbors))
  for at, one in neighbors {
    (needs_help, shared) = needs["住民{at}"]
    expect needs_help == is_in_need(neighbors, at)
    if one.width is not :whole { continue }

    words = if one.help is :words { "人工透析" } else { "" }
    expect shared == Shared {
      names: ["住民{at}"],
      people: if one.repeats_figures { [] } else { ["{at}"] },
      phones: if one.repeats_figures { [] } else { ["0{at}"] },
      help: if needs_help { [words] } else { [] },
    }
  }
}

test "correcting or removing a row in step 2 changes no other row's need or details" (
  neighbors: FewNeighbors,
) {
  text = roster_of(neighbors)
  before = needs_in(text)
  for household in households_in(text) {
    if household.place is :clear(_) { continue }
    removed = corrections.remove(text, household) else panic("it holds nobody back")
    for changed in [removed, corrections.readdress(text, household, "2-2-2")] {
      for name, need in needs_in(changed) {
        if name != household.name() { expect need == before[name] }
      }
    }
  }
}
