// The changes that the secretary makes from the unclear list, where each household has just one
// row. Each change gives the roster's new text.
import ./address { Place }
import ./cells { Row }
import ./columns { Section }
import ./consent { Detail }
import ./dittos
import ./heading_edits
import ./households { Household }
import ./plan
import ./roster
import ./sharing
import ./slips
import ./spelling
import ./unify

pub fn readdress(text: Str, household: Household, address: Str) -> Text {
  with_address(text, household.line(), address)
}

// Returns none if more of another household's could be printed without its row.
pub fn remove(text: Str, household: Household) -> Text? {
  before = households_of(text)
  for other in before {
    if sharing.rows_holding_back(other).any(row => row.line == household.line()) { return none }
  }

  changed = without_line(text, household.line())

  // A row may also vouch for the town of another's no, which counts only while its door is clear.
  were_printed = printed_for(before)
  if printed_for(households_of(changed)).any(found => not were_printed.has(found)) { return none }
  changed
}

fn households_of(text: Str) -> List<Household> {
  plan.households_of(roster.entries_of(columns.sections_of(text)))
}

// Every value that's printed, with the key of its household's name. A quoted address is no detail.
fn printed_for(all: [Household]) -> Set<(Text, Detail?, Text)> {
  var printed = Set<(Text, Detail?, Text)>()
  for household in all {
    name = spelling.name_key(household.name())
    for detail in Detail.all {
      for value in sharing.values_of(household, detail) { printed.add((name, detail, value)) }
    }

    if sharing.quote_for(household) is some(quote) { printed.add((name, none, quote)) }
  }

  printed
}

// Where the household would be with this address. That depends on the rest of the roster too.
pub fn place_with(text: Str, household: Household, address: Str) -> Place? {
  place_on(readdress(text, household, address), household.line())
}

fn place_on(text: Str, line: Int) -> Place? {
  entries = roster.entries_of(columns.sections_of(text))
  unify.place_all(entries).first_where(placed => placed.entry.line == line)?.place
}

// The new address goes in place of all the row's address cells.
fn with_address(text: Str, line: Int, address: Str) -> Text {
  (loosened, found, section) = loosen(text, line)
  address_at = section.find(:address)
    else return with_address(heading_edits.with_address_column(text, section), line, address)

  var row = slips.filled_out(found, section)
  for at, column in section.columns {
    if column.role.is_part_of_address() { row.cells[at] = "" }
  }

  row.cells[address_at] = address
  cells.with_row(loosened, row)
}

fn without_line(text: Str, line: Int) -> Text {
  (loosened, row, _) = loosen(text, line)
  cells.without_row(loosened, row)
}

// Finds the row on a line, and writes out any dittos below it. Otherwise changing this row would
// quietly move the next household too. If that one is unclear, what it repeated may be private, and
// so is marked.
fn loosen(text: Str, line: Int) -> (Text, Row, Section) {
  for section in columns.sections_of(text) {
    at = section.rows.find_where(row => row.line == line) else continue
    written_out = dittos.written_out(section)
    if written_out.get(at + 1) is some(next) and next != section.rows[at + 1] {
      is_clear = place_on(text, next.line) is some(:clear(_))
      kept = if is_clear { copy next } else { dittos.marked(next, section.rows[at + 1], section) }
      return (cells.with_row(text, kept), section.rows[at], section)
    }

    return (text, section.rows[at], section)
  }

  panic("a household's lines are all in the text")
}
