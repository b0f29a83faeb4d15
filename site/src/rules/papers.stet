// What goes on paper. The views that print are given these records and nothing else, so a detail
// that isn't copied here can't be printed.
import json { Json }
import ./address { Address, Doubt }
import ./consent { Detail }
import ./groups { Group, GroupNumber }
import ./households { Household }
import ./objectors { are_objectors, has_say }
import ./plan { Plan }
import ./roster { Entry }
import ./rounds { Settings }
import ./sharing { Shared, is_just_as_agreed, shared_by }
import ./unify { Placed }
import ./walk { Stop, Unclear }

part proofs/papers

// What the secretary has typed for the top of each page.
pub data Heading { neighborhood: Text = "", meeting_point: Text = "" }
pub Heading is Json

// Whom to call in a group. What's none is left blank, to fill in by hand, so a leader who shares
// nothing looks just like no leader.
pub data Leader { name: Text? = none, phone: Text? = none }

// `group` is none unless the groups are followed, and `leader` unless the group has a number.
pub data Line { address: Address, group: Group?, leader: Leader?, shared: Shared }

// `as_written` is empty unless the household may be quoted.
pub data UnclearLine {
  roster_line: Int,
  doubt: Doubt,
  as_written: Text,
  group: GroupNumber?,
  shared: Shared,
}

// A sheet has no time estimate, which would give away how many people on it need help.
pub data Papers { sheets: List<List<Line>>, unclear: List<UnclearLine> }

// Whether it's the first name and the first number that the household's own line has.
spec fn is_leader_for(leader: Leader, household: Household) -> Bool {
  leader.name == shared_by(household).names.first()
    and leader.phone
      == shared_by(household).phones.flat_map(phone => roster.numbers_in(phone)).first()
}

// A numbered group has its own leader, or else blanks. No other line has either.
spec fn has_own_leader(line: Line, leaders: Map<GroupNumber, Household>) -> Bool {
  if line.group is some(:numbered(number)) {
    line.leader is some(leader)
      and if leaders.get(number) is some(household) {
        is_leader_for(leader, household)
      } else {
        leader.name is none and leader.phone is none
      }
  } else {
    line.leader is none
  }
}

spec fn is_sheet_for(sheet: [Line], round: [Stop]) -> Bool {
  sheet.size == round.size and every at in 0..round.size {
    sheet[at].address == round[at].address
      and sheet[at].group == round[at].group
      and is_just_as_agreed(sheet[at].shared, round[at].household)
  }
}

spec fn is_line_for(line: UnclearLine, lost: Unclear) -> Bool {
  household = lost.household
  is_quoted = household.entries.all(entry => entry.consent is :everything)
    and household.objectors.is_empty()
    and not household.entries[0].has_ditto
  line.roster_line == household.entries[0].line
    and line.doubt == lost.doubt
    and line.group == lost.group
    and is_just_as_agreed(line.shared, household)
    and if is_quoted {
      line.as_written == household.entries[0].address
    } else {
      line.as_written.is_empty()
    }
}

pub fn of(plan: Plan) -> Papers {
  // There's a line for each household, in order, with all that it agreed to and nothing else.
  claim result.sheets.size == plan.rounds.size
  claim every at in 0..plan.rounds.size { is_sheet_for(result.sheets[at], plan.rounds[at]) }
  claim result.unclear.size == plan.unclear.size
  claim every at in 0..plan.unclear.size { is_line_for(result.unclear[at], plan.unclear[at]) }
  claim every sheet in result.sheets {
    every line in sheet { has_own_leader(line, plan.leaders) }
  }

  to_call = Map.of_pairs(plan.leaders.map((number, household) => (number, leader_for(household))))
  Papers {
    sheets: plan.rounds.map(round => sheet_for(round, to_call)),
    unclear: plan.unclear.map(lost => line_for(lost)),
  }
}

fn sheet_for(round: [Stop], to_call: Map<GroupNumber, Leader>) -> List<Line> {
  claim is_sheet_for(result, round)

  round.map(stop => Line {
    address: stop.address,
    group: stop.group,
    leader: if stop.group is some(:numbered(number)) {
      to_call.get(number) else Leader {}
    } else {
      none
    },
    shared: shared_by(stop.household),
  })
}

// A mark isn't consent, so this has only what the household's own line has.
fn leader_for(household: Household) -> Leader {
  claim is_leader_for(result, household)

  shared = shared_by(household)
  Leader {
    name: shared.names.first(),
    phone: shared.phones.flat_map(phone => roster.numbers_in(phone)).first(),
  }
}

fn line_for(lost: Unclear) -> UnclearLine {
  claim is_line_for(result, lost)

  household = lost.household
  UnclearLine {
    roster_line: household.line(),
    doubt: lost.doubt,
    as_written: sharing.quote_for(household) else "",
    group: lost.group,
    shared: shared_by(household),
  }
}

// The address as it was written, if that may be shared, and otherwise just its numbers, as in
// 2-5-?.
pub fn UnclearLine.known(self) -> Text {
  if not @as_written.is_empty() { return @as_written }
  List.filled_by(3, at => @doubt.numbers.get(at).map(number => "{number}") else "?").join("-")
}
