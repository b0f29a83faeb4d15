// The consent rule, which decides what may be printed about a household. A detail is shared only if
// the row that gives it agrees, and neither another of its rows nor one of its objectors objects.
import ./consent { Detail }
import ./households { Household }
import ./objectors { has_say }
import ./roster { Entry }
import ./unify { Placed }

part proofs/sharing

// What may be printed for one detail. Rows carry no dates, so where they disagree, no wins.
pub fn values_of(household: Household, detail: Detail) -> List<Text> {
  // Each value comes from a row that itself records consent to it.
  claim every value in result {
    any entry in household.entries {
      entry.consent.allows(detail) and entry.detail(detail) == value
    }
  }

  // Someone who has said no is never exposed by another row that says yes.
  claim if household.entries.any(entry => entry.consent is :refused | :unreadable) {
    result.is_empty()
  }

  claim every entry in household.entries {
    if entry.consent is :only(details) and not details.has(detail) { result.is_empty() }
  }

  claim every objector in household.objectors {
    if objector.consent.objects_to(detail) { result.is_empty() }
  }

  // What was agreed to isn't held back.
  claim every entry in household.entries {
    if entry.consent.allows(detail)
        and entry.detail(detail) is some(value)
        and not objects_to(household, detail)
        and not household.objectors.any(objector => objector.consent.objects_to(detail)) {
      result.has(value)
    }
  }

  if objects_to(household, detail)
      or household.objectors.any(objector => objector.consent.objects_to(detail)) {
    return []
  }

  household.entries
    .filter(entry => entry.consent.allows(detail))
    .filter_map(entry => entry.detail(detail))
}

// Whether one of its own rows objects.
fn objects_to(household: Household, detail: Detail) -> Bool {
  household.entries.any(entry => entry.consent.objects_to(detail))
}

// An unclear address as it was written, if that may be printed. What made it unclear may be
// private, so this takes full consent and no objection. Nobody can give that for the words that a
// ditto took from another row.
pub fn quote_for(household: Household) -> Text? {
  if household.place is :clear(_) { return none }
  row = household.only_row()
  may_be_quoted =
    row.consent is :everything and household.objectors.is_empty() and not row.has_ditto
  if may_be_quoted { row.address } else { none }
}

// The details that will be printed for a household.
pub fn printed_details(household: Household) -> List<Detail> {
  Detail.all.filter(detail => not values_of(household, detail).is_empty())
}

// Whether one row allows something that another objects to.
pub fn has_mixed_consent(household: Household) -> Bool {
  Detail.all.any(
    detail => objects_to(household, detail)
      and household.entries.any(entry => entry.consent.allows(detail))
  )
}

// The rows that object to something which the household's own rows would have had printed.
pub fn rows_holding_back(household: Household) -> List<Entry> {
  if household.objectors.is_empty() { return [] }
  alone = household.without_objectors()
  details = printed_details(alone)
  loses_quote = quote_for(alone) is some(address) and not address.is_empty()
  household.objectors.filter(
    objector => loses_quote or details.any(detail => objector.consent.objects_to(detail))
  )
}

// An empty text in `help` is a need that has no words.
pub data Shared { names: List<Text>, people: List<Text>, phones: List<Text>, help: List<Text> }

pub fn shared_by(household: Household) -> Shared {
  claim is_just_as_agreed(result, household)

  Shared {
    names: values_of(household, :name),
    people: values_of(household, :people),
    phones: values_of(household, :phone),
    help: values_of(household, :help),
  }
}

pub spec fn is_just_as_agreed(shared: Shared, household: Household) -> Bool {
  every detail: Detail {
    is_agreed(shared.values(detail), detail, household)
      and is_complete(shared.values(detail), detail, household)
      // Even a need with no words is marked on the sheet, so a row has to have asked for it.
      and every value in shared.values(detail) {
        not value.is_empty() or (detail is :help and household.needs_help())
      }
  }
}

// Whether every value is one that a row of this household gives, with consent, and no row objects.
pub spec fn is_agreed(values: [Text], detail: Detail, household: Household) -> Bool {
  every value in values {
    (any entry in household.entries {
      entry.detail(detail) == value and entry.consent.allows(detail)
    })
      and every entry in household.entries {
        entry.consent is :unrecorded or entry.consent.allows(detail)
      }
      and every objector in household.objectors {
        objector.consent is :unrecorded or objector.consent.allows(detail)
      }
  }
}

// Whether every value that a row gives with consent is there, unless some row objects.
pub spec fn is_complete(values: [Text], detail: Detail, household: Household) -> Bool {
  is_unopposed = (every entry in household.entries {
    entry.consent is :unrecorded or entry.consent.allows(detail)
  })
    and every objector in household.objectors {
      objector.consent is :unrecorded or objector.consent.allows(detail)
    }

  every entry in household.entries {
    if is_unopposed and entry.consent.allows(detail) and entry.detail(detail) is some(value) {
      values.has(value)
    }
  }
}

pub spec fn Shared.values(self, detail: Detail) -> [Text] {
  match detail {
    :name => @names
    :people => @people
    :phone => @phones
    :help => @help
  }
}
