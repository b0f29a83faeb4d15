// Turns the pasted text into entries, one for each row that isn't a heading.
import ./answers
import ./cells { Row }
import ./columns { Section }
import ./consent { Consent, Detail, Veto }
import ./dittos
import ./groups { GroupNumber }
import ./row_parts { cells_for }
import ./slips
import ./spelling

pub data Entry {
  line: Int,
  address: Text,
  name: Text = "",
  people: Text = "",
  phone: Text = "",
  // It's none unless someone there needs help, and empty if the row says so with just a ditto.
  help: Text? = none,
  consent: Consent = :unrecorded,
  group: GroupNumber? = none,
  // Whether a column with no role calls this row a leader. It leads nothing without a group.
  is_marked: Bool = false,
  // One for each of its cells that objects or withdraws. Any of them makes the whole row a no.
  vetoes: List<Veto> = [],
  // Whether the row has more or fewer cells than there are columns.
  may_have_slipped: Bool = false,
  // Whether any of its address is another row's, and so isn't covered by its own consent.
  has_ditto: Bool = false,
}

// Returns none if the row doesn't give this detail.
pub fn Entry.detail(self, detail: Detail) -> Text? {
  match detail {
    :name => unless_empty(@name)
    :people => unless_empty(@people)
    :phone => unless_empty(@phone)
    :help => @help
  }
}

fn unless_empty(text: Str) -> Text? {
  if text.is_empty() { none } else { Text(text) }
}

const between_phones = " / "

// A row's phone has a part for each of its columns. One with no digit, such as なし, can't be rung.
pub fn numbers_in(phone: Str) -> List<Text> {
  parts = phone.split_text(between_phones).map(part => Text(part))
  parts.filter(part => spelling.key_of(part).bytes.any(c => c.is_digit()))
}

pub fn entries_of(sections: [Section]) -> List<Entry> {
  sections.flat_map(section => {
    rows = dittos.written_out(section)
    List.filled_by(rows.size, at => entry_of(rows[at], section.rows[at], section))
  })
}

// A no or an "only" objects, and nearly anything withdraws.
spec fn casts(veto: Veto, cell: Str) -> Bool {
  (veto is :objection and consent.parse(cell) is :refused | :only(_))
    or (veto is :withdrawal and consent.is_withdrawal(cell))
}

// `own` is the row before its dittos were written out.
fn entry_of(row: Row, own: Row, section: Section) -> Entry {
  // A row that objects or withdraws shares nothing, and objects to everything, whatever says yes.
  claim every at, column in section.columns {
    if column.veto is some(veto) and casts(veto, row.cell(at)) {
      result.vetoes.has(veto)
        and result.consent is :refused | :unreadable
        and every detail: Detail {
          not result.consent.allows(detail) and result.consent.objects_to(detail)
        }
    }
  }

  // Nothing else changes the answer in its consent columns.
  claim result.consent == slips.consent_in(row, section)
    or any at, column in section.columns { column.veto is some(veto) and casts(veto, row.cell(at)) }

  answer = slips.consent_in(row, section)
  vetoes = answers.vetoes_in(row, section)
  needs = cells_for(:help, row, section).filter(cell => row_parts.asks_for_help(cell))
  Entry {
    line: row.line,
    address: row_parts.address_in(row, section),
    name: row_parts.name_in(row, section),
    people: spelling.tidy(without_dittos(cells_for(:people, row, section)).join(" ")),
    phone: spelling.tidy(without_dittos(cells_for(:phone, row, section)).join(between_phones)),
    help: if needs.is_empty() { none } else { without_dittos(needs).join(" / ") },
    consent: if vetoes.is_empty() or answer is :unreadable { answer } else { :refused },
    group: row_parts.group_in(row, section),
    is_marked: cells_for(:unused, row, section).any(cell => groups.is_leader_mark(cell)),
    vetoes,
    may_have_slipped: not slips.is_whole(row, section),
    has_ditto: dittos.are_in_address(own, section),
  }
}

fn without_dittos(cells: [Text]) -> List<Text> {
  cells.filter(cell => not dittos.has_no_words(cell))
}
