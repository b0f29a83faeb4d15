// What the rules' tests share: ways to take a roster's text through the stages.
import ./columns
import ./households { Household }
import ./papers { Papers }
import ./plan
import ./roster { Entry }
import ./rounds { Settings }

pub fn entries_in(text: Str) -> List<Entry> { roster.entries_of(columns.sections_of(text)) }

pub fn households_in(text: Str) -> List<Household> { plan.households_of(entries_in(text)) }

pub fn papers_in(text: Str, settings: Settings = Settings {}) -> Papers {
  papers.of(plan.make(households_in(text), settings))
}

// Each of these puts headings above some rows, so that the first row is on line 2.
pub fn full_roster(rows: Str) -> Text { "氏名,住所,人数,電話,要支援,同意\n{rows}" }

// Its consent comes before its details, so a row can leave those off.
pub fn brief_roster(rows: Str) -> Text { "氏名,住所,同意,電話,要支援\n{rows}" }

pub fn grouped_roster(rows: Str) -> Text { "班,氏名,住所,要支援\n{rows}" }
