// What the rules' tests share: ways to take a roster's text through the stages, and to read its
// papers back.
import ./columns
import ./consent { Consent }
import ./households { Household }
import ./papers { Papers }
import ./plan
import ./roster { Entry }
import ./rounds { Settings }
import ./sharing { Shared }

pub fn entries_in(text: Str) -> List<Entry> { roster.entries_of(columns.sections_of(text)) }

pub fn households_in(text: Str) -> List<Household> { plan.households_of(entries_in(text)) }

pub fn papers_in(text: Str, settings: Settings = Settings {}) -> Papers {
  papers.of(plan.make(households_in(text), settings))
}

// Each of these puts headings above some rows, so that the first row is on line 2.
pub fn full_roster(rows: Str) -> Text { "氏名,住所,人数,電話,要支援,同意\n{rows}" }

// Its consent comes before its details, so a row can leave those off.
pub fn brief_roster(rows: Str) -> Text { "氏名,住所,同意,電話,要支援\n{rows}" }

pub fn grouped_roster(rows: Str) -> Text { "班,氏名,住所,要支援\n{rows}" }

const sample: Str = embed "../sample.csv"

pub fn sample_with(more: Str) -> Papers { papers_in("{sample.trim()}\n{more}") }

pub table Answer | cell: Str {
  yes            | "○"
  phone_only     | "電話のみ"
  name_only      | "氏名のみ"
  people_only    | "人数のみ"
  help_only      | "支援のみ"
  blank          | ""
  no             | "×"
  unsure         | "確認中"
}

pub const nothing = Shared { names: [], people: [], phones: [], help: [] }

pub fn doors_on(papers: Papers) -> List<(Text, Shared)> {
  papers.sheets.flatten().map(line => (line.address.label(), line.shared))
}

pub fn unclear_on(papers: Papers) -> List<(Int, Text, Shared)> {
  papers.unclear.map(line => (line.roster_line, line.known(), line.shared))
}

pub fn details_of(shared: Shared) -> Text {
  (shared.names + shared.people + shared.phones + shared.help).join("|")
}

pub fn phones_on(papers: Papers) -> List<Text> {
  papers.sheets.flatten().flat_map(line => line.shared.phones)
    + papers.unclear.flat_map(line => line.shared.phones)
}

// What one row answers, with these headings and cells after its name and address.
pub fn consent_under(headings: Str, cells: Str) -> Consent {
  entries_in("氏名,住所,{headings}\n山田,1-2-3,{cells}")[0].consent
}
