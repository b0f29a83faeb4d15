import ./corrections
import ./door_groups
import ./papers { Leader, Papers }
import ./plan
import ./rosters { Answer, households_in, papers_in }
import ./rounds { Settings }

const usual_headings = "班,氏名,住所,備考"

fn leaders_in(text: Str) -> List<Text> {
  of(households_in(text)).map((number, household) => "{number} {household.name()}").sorted()
}

fn leading(rows: Str) -> List<Text> { leaders_in("{usual_headings}\n{rows}") }

test leading {
  "1,林,1-1-1,\n1,森,1-1-2,班長\n2,岡,1-1-3,組長" => ["1 森", "2 岡"]
  // It's the first line that counts, and not the first household or door.
  "1,林,1-1-1,\n1,森,1-1-2,班長\n1,林,1-1-1,班長" => ["1 森"]
  // It's the marked row's own group, and not its household's or its door's.
  "1,林,1-1-1,\n2,林,1-1-1,班長"                  => ["2 林"]
  "1,林,1-1-1,\n,林,1-1-1,班長"                   => []
  "1,林,1-1-1,班長\n2,林,1-1-1,班長"              => ["1 林", "2 林"]
  "3,林,1-1-1,\n同上,森,2丁目,班長"               => ["3 森"]
  // A row with too many cells gives no group.
  "1,林,1-1-1,班長,\n1,森,1-1-2,班長"             => ["1 森"]
}

test "correcting a leader's address keeps them, and removing them leaves the next marked row" {
  text = "{usual_headings}\n1,林,2丁目,班長\n1,森,1-1-2,班長"
  first = households_in(text)[0]
  expect leaders_in(corrections.readdress(text, first, "2-2-2")) == ["1 林"]
  expect corrections.remove(text, first).map(rest => leaders_in(rest)) == ["1 森"]
}

test "a short row doesn't become a leader when its address is corrected" {
  text = "{usual_headings},メモ\n1,林,2丁目,班長"
  expect leaders_in(corrections.readdress(text, households_in(text)[0], "2-2-2")).is_empty()
}

fn leader_under(headings: Str, rows: Str) -> Leader? {
  papers_in("{headings}\n{rows}", settings: Settings { teams: 1 }).sheets[0][0].leader
}

fn first_leader(rows: Str) -> Leader? { leader_under("班,氏名,住所,電話,同意,備考", rows) }

test first_leader {
  "1,林,1-1-1,111,○,班長"                        => Leader { name: "林", phone: "111" }
  "1,,1-1-1,111,○,班長"                          => Leader { name: none, phone: "111" }
  "1,林,1-1-1,111,氏名のみ,班長"                 => Leader { name: "林", phone: none }
  "1,林,1-1-1,111,電話のみ,班長"                 => Leader { name: none, phone: "111" }
  "1,林,1-1-1,111,,班長"                         => Leader { name: none, phone: none }
  // The next marked row doesn't step in.
  "1,林,1-1-1,111,×,班長\n1,森,1-1-2,222,○,班長" => Leader { name: none, phone: none }
  // A no counts from the same household, from a namesake and from the same door.
  "1,林,1-1-1,111,○,班長\n1,林,1-1-1,,×,"        => Leader { name: none, phone: none }
  "1,林,1-1-1,111,○,班長\n1,林,2丁目,,氏名のみ," => Leader { name: "林", phone: none }
  "1,林 実,1-1-1,111,○,班長\n1,林,1-1-1,,×,"     => Leader { name: none, phone: none }
  // A yes doesn't pass to the marked row's own phone.
  "1,林,1-1-1,111,,班長\n1,林,1-1-1,222,○,"      => Leader { name: "林", phone: "222" }
  "1,林,1-1-1,111,○,\n1,林,1-1-1,222,○,班長"     => Leader { name: "林", phone: "111" }
  "1,森,1-1-1,111,○,\n1,林,1-1-2,同上,○,班長"    => Leader { name: "林", phone: none }
}

fn phone_to_call(cells: Str) -> Text? {
  try leader_under("班,住所,同意,備考,電話,携帯", "1,1-1-1,○,班長,{cells}")
    .map(leader => leader.phone)
}

test phone_to_call {
  "03-1,090-2"        => "03-1"
  ",090-2"            => "090-2"
  "なし,090-2"        => "090-2"
  "-,なし"            => none
  "03-1 / 03-2,090-2" => "03-1"
  "03-1、03-2,090-2"  => "03-1、03-2"
  "〇三-一,090-2"     => "〇三-一"
}

table Remark | written: Str    | is_mark: Bool {
  blank      | ""              | false
  deputy     | "副班長"        | false
  mark       | "班長"          | true
  other_mark | "組長"          | true
  wide_mark  | " Ｌｅａｄｅｒ" | true
}

data Listed { member: door_groups.Member, answer: Answer, remark: Remark }
type FewListed = List<Listed> where it.size <= 10

// Each row has a phone of its own.
fn listing(rows: [Listed]) -> Text {
  var text = "班,氏名,住所,電話,要支援,同意,備考"
  for at, row in rows {
    one = row.member
    help = if one.needs_help { "杖" } else { "" }
    text.add("\n{one.group.written},住民{one.name},{one.home.written},0{at},{help}")
    text.add(",{row.answer.cell},{row.remark.written}")
  }

  text
}

// The first marked row that gives the group leads it. Its name and phone are the first that its
// household's rows agree to, unless a namesake who may live in the same building objects.
fn leader_by_model(number: Int, rows: [Listed]) -> Leader {
  marked = rows.find_where(row => row.remark.is_mark and row.member.group.number == number)
    else return Leader {}
  (name, home) = (rows[marked].member.name, rows[marked].member.home)
  own_rows = List.filled_by(rows.size, at => at).filter(at => {
    at == marked
      or (home is not :unclear and (rows[at].member.name, rows[at].member.home) == (name, home))
  })

  with_a_say = rows.filter(row => {
    other = row.member.home
    row.member.name == name
      and (home is :unclear or other is :unclear or other.building == home.building)
  })

  [name_at, phone_at] = [Answer.name_only, :phone_only].map(only => {
    if with_a_say.any(row => row.answer is not :yes | :blank and row.answer != only) { return none }
    own_rows.first_where(at => rows[at].answer is :yes or rows[at].answer == only)
  }) else panic("there are two details")

  Leader { name: name_at.map(_ => "住民{name}"), phone: phone_at.map(at => "0{at}") }
}

test "every line has the leader that a plain model gives its group" (
  rows: FewListed,
  settings: Settings,
) {
  for line in papers_in(listing(rows), settings: settings).sheets.flatten() {
    expect line.leader
      == if line.group is some(:numbered(number)) { leader_by_model(number, rows) } else { none }
  }
}

// Each round's minutes, each household's lines, and the papers without their leaders.
fn all_but_leaders(text: Str, settings: Settings) -> (List<Int>, List<List<Int>>, Papers) {
  all = households_in(text)
  made = plan.make(all, settings)
  var printed = papers.of(made)
  for edit sheet in printed.sheets {
    for edit line in sheet { line.leader = none }
  }

  minutes = made.rounds.map(round => Int(rounds.minutes_for(round, settings)))
  (minutes, all.map(household => household.lines()), printed)
}

test "marking leaders changes no household, address, round or time" (
  rows: FewListed,
  settings: Settings,
) {
  unmarked = listing(rows.map(row => Listed { ..row, remark: :blank }))
  expect all_but_leaders(listing(rows), settings) == all_but_leaders(unmarked, settings)

  ignoring = Settings { ..settings, follows_groups: false }
  expect papers_in(listing(rows), settings: ignoring) == papers_in(unmarked, settings: ignoring)
}
