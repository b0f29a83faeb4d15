// What the groups are called, on the screen and on paper.
import locale
import messages
import ../rules/groups { Group }

table Say            | text: Literal? {
  group(number: Int) | `Group {number}`
  no_group           | `No group`
}

Say is translated

pub fn name_of(group: Group) -> Text {
  match group {
    :numbered(number) => say(:group(number))
    :no_group => say(:no_group)
  }
}

// Takes the group of each door on a round, and names each once.
pub fn names_of(doors: [Group]) -> Text { locale.list(Set.of(doors).keys().map(name_of)) }
