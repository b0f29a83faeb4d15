// Shows that an objection is heeded, whichever household its row ended up in.
part of sharing

pub proof fn objections_are_heeded(rows: [Placed]) {
  // What someone refused isn't shared.
  claim if households.combine(rows) returns all {
    every household in all {
      every row in rows {
        every detail: Detail {
          if has_say(row, household.name(), household.place)
              and not values_of(household, detail).is_empty() {
            row.entry.consent is :unrecorded or row.entry.consent.allows(detail)
          }
        }
      }
    }
  }

  // Nor is an address quoted against the wish of anyone who may live there.
  claim if households.combine(rows) returns all {
    every household in all {
      every row in rows {
        if has_say(row, household.name(), household.place) and quote_for(household) is not none {
          row.entry.consent is :unrecorded | :everything
        }
      }
    }
  }
}
