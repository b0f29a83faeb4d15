// The words for an unclear address, which the screen and the paper share.
import messages
import ../rules/address { Problem }

table Say          | text: Literal? {
  blank            | `There’s no address.`
  missing_number   | `It needs a district, a block and a building number.`
  turned_into_date | `A spreadsheet has turned it into a date, the way 1-2-3 becomes 2001/2/3.`
  no_room          | `It has no room number, or has words that aren’t part of an address.`
  name_in_address  | `The household’s name is in the address, where it would be printed without consent.`
  unknown_town     | `The words before the numbers may not be a town. If they are, take out the space.`
  untrusted_town   | `No other address names this town. If the household lives in the neighborhood, the town can be taken out.`
  which_town       | `It could be in more than one town.`
  which_building   | `There’s more than one building at this number.`
}

Say is translated

pub fn explain(problem: Problem) -> Text {
  say(match problem {
    :blank => :blank
    :missing_number => :missing_number
    :turned_into_date => :turned_into_date
    :no_room => :no_room
    :name_in_address => :name_in_address
    :unknown_town => :unknown_town
    :untrusted_town => :untrusted_town
    :which_town => :which_town
    :which_building => :which_building
  })
}
