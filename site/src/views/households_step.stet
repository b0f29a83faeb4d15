// The third step, which shows the rows that were combined, and what each household will share.
import fields
import locale
import messages
import extra/data_table { DataTable }
import ../rules/consent { Detail }
import ../rules/households { Household }
import ../rules/review { Concern, Note }
import ../rules/sharing
import ../rules/spelling
import ../state

table Say                        | text: Literal? {
  repeats(count: Int)            | `{count, plural, =0 {No repeat rows} one {# repeat row combined} other {# repeat rows combined}}`
  repeats_help                   | `Rows are one household if they have the same name at the same door.`
  lines(count: Int, lines: Text) | `{count, plural, one {Line {lines}} other {Lines {lines}}}`
  worth_a_look                   | `Worth a look`
  mixed_consent                  | `The rows disagree about consent, so the stricter one is followed.`
  held_back                      | `These may be the same person, so what one row objects to is held back for the others too.`
  objected                       | `There’s a no or an “only” in a column that can only object, so the whole row counts as a no.`
  withdrawn                      | `There’s something other than a blank, なし, 無し or 無 in a column for withdrawals (撤回), so the whole row counts as a no.`
  unreadable_consent             | `The consent wasn’t understood, or the row has too many or too few cells. Only the address is printed. The same goes for a row whose consent columns differ.`
  silent_help                    | `They need help, but that can’t be shared. A round allows extra time for them without saying why.`
  same_door                      | `Different names share a door. They’re kept as separate households.`
  same_name                      | `One name has several addresses. Each is kept, in case they’re different people.`
  mixed_groups                   | `The rows at one door give different groups. The door is in the first that’s given.`
  without_group                  | `No row at this door gives a group. It goes with the nearest door before it in its block that has one, or else the nearest after, or else in “No group”.`
  households                     | `Households`
  households_help                | `In walking order. This table is for you alone, and is never printed.`
  address                        | `Address`
  unclear                        | `Unclear`
  name                           | `Name`
  help                           | `Help needed`
  needs_help                     | `Needs help`
  roster_lines                   | `Lines`
  printed                        | `Printed with the address`
  nothing                        | `Nothing`
  detail(detail: Detail)         | `{detail, select, name {Name} people {People} phone {Phone} other {Help}}`
}

Say is translated

pub view HouseholdsStep() {
  live notes = review.notes_on(state.households)

  <div class="sections">
    <Repeats/>
    if not @notes.is_empty() {
      <section class="stack">
        <h2>{say(:worth_a_look)}</h2>
        <div class="tiles">
          for concern in Concern.all {
            <Notes concern={concern} notes={@notes.filter(note => note.concern == concern)}/>
          }
        </div>
      </section>
    }
    <HouseholdTable/>
  </div>
}

fn address_of(household: Household) -> Text {
  household.place.address()?.label() else say(:unclear)
}

fn listed(lines: [Int]) -> Text { lines.map(line => "{line}").join(", ") }

view Repeats() {
  <section class="stack">
    <hgroup>
      <h2>{say(:repeats(state.entries.size - state.households.size))}</h2>
      <p>{say(:repeats_help)}</p>
    </hgroup>
    <div class="repeats">
      for household in state.households key household.line() {
        if household.entries.size == 1 { continue }
        <div class="card repeat">
          <ul>
            for entry in household.entries key entry.line {
              <li lang="ja">
                <span class="line">"{entry.line}"</span>"{entry.name}, {entry.address}"
              </li>
            }
          </ul>
          <p lang="ja"><b>{household.name()}</b>" {address_of(household)}"</p>
        </div>
      }
    </div>
  </section>
}

fn explain(concern: Concern) -> Text {
  say(match concern {
    :mixed_consent => :mixed_consent
    :held_back => :held_back
    :objected => :objected
    :withdrawn => :withdrawn
    :unreadable_consent => :unreadable_consent
    :silent_help => :silent_help
    :same_door => :same_door
    :same_name => :same_name
    :mixed_groups => :mixed_groups
    :without_group => :without_group
  })
}

view Notes(concern: Concern, notes: List<Note>) {
  if notes.is_empty() { return }
  <div class="card notes">
    <p>{explain(concern)}</p>
    <ul>
      for at, note in notes key at {
        <li>
          <b lang="ja">{locale.list(note.names.filter(name => not name.is_empty()))}</b>
          <small class="muted">" {say(:lines(note.lines.size, listed(note.lines)))}"</small>
        </li>
      }
    </ul>
  </div>
}

data Summary { address: Text, name: Text, help: Text, lines: Text, printed: List<Detail> }
Summary is fields.Fields

fn summary_of(household: Household) -> Summary {
  words = spelling.distinct(household.entries.filter_map(entry => entry.help)).join(" / ")
  Summary {
    address: address_of(household),
    name: household.name(),
    help: if words.is_empty() and household.needs_help() { say(:needs_help) } else { words },
    lines: listed(household.lines()),
    printed: sharing.printed_details(household),
  }
}

view HouseholdTable() {
  live rows = state.current_plan.rounds.flatten().map(stop => summary_of(stop.household))
    + state.current_plan.unclear.map(lost => summary_of(lost.household))
  live columns = [
    data_table.column("address", say(:address)),
    data_table.column("name", say(:name), cell_class: "strong"),
    data_table.column("help", say(:help)),
    data_table.column("printed", say(:printed), sortable: false, searchable: false),
    data_table.column("lines", say(:roster_lines)),
  ]
  live table = data_table.table(@rows, row => row.lines, @columns)

  <section class="stack">
    <hgroup><h2>{say(:households)}</h2><p>{say(:households_help)}</p></hgroup>
    <div class="card">
      <DataTable table={@table} label={say(:households)}>
        view cell(row, field) {
          if field == "printed" {
            <Printed details={row.printed}/>
          } else {
            {@table.cell_text(row, field)}
          }
        }
      </DataTable>
    </div>
  </section>
}

view Printed(details: List<Detail>) {
  <span class="printed">
    for detail in details { <span class="badge success">{say(:detail(detail))}</span> }
    if details.is_empty() { <span class="badge">{say(:nothing)}</span> }
  </span>
}
