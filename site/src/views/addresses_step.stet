// The second step, which shows how each address was read, and lets the unclear ones be corrected.
import fields
import icons { Icon }
import messages
import extra/data_table { DataTable }
import widgets/toasts
import ../rules/corrections
import ../rules/households { Household }
import ../rules/walk { Unclear }
import ../state
import ./changes
import ./problems

table Say                 | text: Literal? {
  unclear(count: Int)     | `{count, plural, one {# unclear address} other {# unclear addresses}}`
  unclear_help            | `Correct what you can. The rest are printed on a list of their own, so that nobody is forgotten.`
  all_clear               | `Every address was understood.`
  on_line(line: Int)      | `Line {line}`
  address_on(line: Int)   | `Address on line {line}`
  reads_as(address: Text) | `Reads as {address}`
  save                    | `Save`
  saved(line: Int)        | `Line {line} was corrected.`
  remove(line: Int)       | `Remove line {line} from the roster`
  removed(line: Int)      | `Line {line} was removed.`
  not_removed(line: Int)  | `Line {line} wasn’t removed, because it withholds consent for another row with this name, or another row’s address depends on it. Correct its address instead.`
  unified                 | `Unified addresses`
  unified_help            | `Kanji, wide digits and hyphens all come out one way. Addresses are printed for everyone, with or without consent.`
  line                    | `Line`
  written                 | `As written`
  town                    | `Town`
  numbers                 | `District, block, number`
  building                | `Building`
  door                    | `Room`
}

Say is translated

// A half-typed correction has to stay with its household when a removal moves the lines up. So a
// row is known by what it says, and by its position among the `count` rows that say the same.
data Slot { says: Text, position: Int, count: Int }

// What has been typed and not yet saved, for each of the rows that say something. It's kept here so
// that it outlasts a visit to another step.
var drafts = Map<Text, List<Text?>>()

// If such rows have come or gone some other way, there's no telling whose drafts they were.
fn has_drafts(slot: Slot) -> Bool { @drafts.get(slot.says)?.size == slot.count }

fn draft_in(slot: Slot) -> Text? {
  if has_drafts(slot) { @drafts[slot.says][slot.position] } else { none }
}

fn set_draft(slot: Slot, draft: Str) {
  if not has_drafts(slot) { @drafts[slot.says] = List.filled(slot.count, none) }
  @drafts[slot.says][slot.position] = Text(draft)
}

fn drop_draft(slot: Slot) {
  if has_drafts(slot) {
    _ = @drafts[slot.says].remove(slot.position)
  } else {
    _ = @drafts.swap_remove(slot.says)
  }
}

pub view AddressesStep() {
  live unclear = state.current_plan.unclear

  <div class="sections">
    if @unclear.is_empty() {
      <p class="alert success">{say(:all_clear)}</p>
    } else {
      <section class="stack">
        <hgroup><h2>{say(:unclear(@unclear.size))}</h2><p>{say(:unclear_help)}</p></hgroup>
        <div class="tiles">
          for (slot, lost) in with_slots(@unclear) key "{slot.says}/{slot.position}" {
            <Correction slot={slot} lost={lost}/>
          }
        </div>
      </section>
    }
    <UnifiedTable/>
  </div>
}

fn with_slots(unclear: [Unclear]) -> List<(Slot, Unclear)> {
  alike = unclear.group_by(lost => {
    entry = lost.household.only_row()
    "{entry.name}/{entry.address}/{entry.phone}"
  })

  alike
    .map(
      (says, rows) => List.filled_by(
        rows.size,
        position => (Slot { says, position, count: rows.size }, rows[position]),
      )
    )
    .flatten()
    .sorted_by(((_, lost)) => lost.household.line())
}

view Correction(slot: Slot, lost: Unclear) {
  live draft = Text(draft_in(slot) else lost.household.only_row().address)
  live line = lost.household.line()
  live place = if @draft == lost.household.only_row().address {
    lost.household.place
  } else {
    corrections.place_with(state.text, lost.household, @draft) else lost.household.place
  }

  fn save() {
    changes.make(corrections.readdress(state.text, lost.household, @draft), say(:saved(@line)))
    drop_draft(slot)
  }

  fn remove() {
    if corrections.remove(state.text, lost.household) is some(text) {
      changes.make(text, say(:removed(@line)))
      drop_draft(slot)
    } else {
      toasts.show(say(:not_removed(@line)), kind: :warning)
    }
  }

  <form class="card correction" on.submit={save()}>
    <div class="row">
      <b lang="ja">{lost.household.name()}</b>
      <small class="muted">{say(:on_line(@line))}</small>
      <button
        type="button"
        class="ghost icon small end"
        aria-label={say(:remove(@line))}
        data-tip={say(:remove(@line))}
        on.click={remove()}
      >
        <Icon name={icons.trash_2}/>
      </button>
    </div>
    <div class="entry">
      <input
        aria-label={say(:address_on(@line))}
        lang="ja"
        value={@draft}
        on.input={set_draft(slot, value)}
      />
      <button disabled={@place is :unclear(_)}>{say(:save)}</button>
    </div>
    <p class="verdict" role="status">
      match @place {
        :clear(address) => <span class="success">{say(:reads_as(address.label()))}</span>
        :unclear(doubt) => <span class="muted">{problems.explain(doubt.problem)}</span>
      }
    </p>
  </form>
}

data Unified { line: Int, written: Text, town: Text, numbers: Text, building: Text, door: Text }
Unified is fields.Fields

fn rows_for(household: Household) -> List<Unified> {
  address = household.place.address() else return []
  household.entries.map(entry => Unified {
    line: entry.line,
    written: entry.address,
    town: address.town,
    numbers: address.lot.label(),
    building: address.building,
    door: address.door_label(),
  })
}

view UnifiedTable() {
  live rows = state.households.flat_map(household => rows_for(household)).sorted_by(row => row.line)
  live columns = [
    data_table.column("line", say(:line), numeric: true),
    data_table.column("written", say(:written)),
    data_table.column("town", say(:town)),
    data_table.column("numbers", say(:numbers), cell_class: "strong"),
    data_table.column("building", say(:building)),
    data_table.column("door", say(:door)),
  ]
  live table = data_table.table(@rows, row => "{row.line}", @columns)

  <section class="stack">
    <hgroup><h2>{say(:unified)}</h2><p>{say(:unified_help)}</p></hgroup>
    <div class="card"><DataTable table={@table} label={say(:unified)}/></div>
  </section>
}
