// What goes on paper. The views that print are given these records and nothing else, so a detail
// that isn't copied here can't be printed.
import json { Json }
import ./address { Address, Doubt }
import ./consent { Detail }
import ./households { Household }
import ./plan { Plan }
import ./walk { Stop, Unclear }

// What the secretary has typed for the top of each page.
pub data Heading { neighborhood: Text = "", meeting_point: Text = "" }
pub Heading is Json

pub data Shared { names: List<Text>, people: List<Text>, phones: List<Text>, help: List<Text> }

pub data Line { address: Address, shared: Shared }

// `as_written` is empty unless the household may be quoted.
pub data UnclearLine { roster_line: Int, doubt: Doubt, as_written: Text, shared: Shared }

// A sheet has no time estimate, which would give away how many people on it need help.
pub data Papers { sheets: List<List<Line>>, unclear: List<UnclearLine> }

// Whether every value is one that a row of this household gives, with consent, and no row objects.
spec fn is_agreed(values: [Text], detail: Detail, household: Household) -> Bool {
  every value in values {
    (any entry in household.entries {
      entry.detail(detail) == value and entry.consent.allows(detail)
    })
      and every entry in household.entries {
        entry.consent is :unrecorded or entry.consent.allows(detail)
      }
      and every objector in household.objectors {
        objector.consent is :unrecorded or objector.consent.allows(detail)
      }
  }
}

spec fn is_all_agreed(shared: Shared, household: Household) -> Bool {
  is_agreed(shared.names, :name, household)
    and is_agreed(shared.people, :people, household)
    and is_agreed(shared.phones, :phone, household)
    and is_agreed(shared.help, :help, household)
}

spec fn is_sheet_for(sheet: [Line], round: [Stop]) -> Bool {
  sheet.size == round.size and every at in 0..round.size {
    sheet[at].address == round[at].address and is_all_agreed(sheet[at].shared, round[at].household)
  }
}

spec fn is_line_for(line: UnclearLine, lost: Unclear) -> Bool {
  line.roster_line == lost.household.line()
    and is_all_agreed(line.shared, lost.household)
    and (line.as_written.is_empty()
      or (lost.household.entries.all(entry => entry.consent is :everything)
        and lost.household.objectors.is_empty()))
}

pub fn of(plan: Plan) -> Papers {
  // There's a line for each household, in order, and it has only what that household agreed to.
  claim result.sheets.size == plan.rounds.size
  claim every at in 0..plan.rounds.size { is_sheet_for(result.sheets[at], plan.rounds[at]) }
  claim result.unclear.size == plan.unclear.size
  claim every at in 0..plan.unclear.size { is_line_for(result.unclear[at], plan.unclear[at]) }

  Papers {
    sheets: plan.rounds.map(round => sheet_for(round)),
    unclear: plan.unclear.map(lost => line_for(lost)),
  }
}

fn sheet_for(round: [Stop]) -> List<Line> {
  claim is_sheet_for(result, round)

  round.map(stop => Line { address: stop.address, shared: shared_by(stop.household) })
}

fn line_for(lost: Unclear) -> UnclearLine {
  claim is_line_for(result, lost)

  household = lost.household
  UnclearLine {
    roster_line: household.line(),
    doubt: lost.doubt,
    as_written: if household.may_be_quoted() { household.entries[0].address } else { "" },
    shared: shared_by(household),
  }
}

pub fn shared_by(household: Household) -> Shared {
  claim is_all_agreed(result, household)

  Shared {
    names: household.shared(:name),
    people: household.shared(:people),
    phones: household.shared(:phone),
    help: household.shared(:help),
  }
}

// The address as it was written, if that may be shared, and otherwise just its numbers, as in
// 2-5-?.
pub fn UnclearLine.known(self) -> Text {
  if not @as_written.is_empty() { return @as_written }
  List.filled_by(3, at => @doubt.numbers.get(at).map(number => "{number}") else "?").join("-")
}
