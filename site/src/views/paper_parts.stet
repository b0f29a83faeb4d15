// The pieces that every printed page is made of. Nothing here can reach the roster.
import messages
import ../rules/address { Address }
import ../rules/papers { Heading, Leader, Line }
import ../rules/sharing { Shared }
import ../rules/spelling
import ./group_names

table Say                       | text: Literal? {
  safety_check                  | `Safety check`
  people(count: Int)            | `{count, plural, one {# person} other {# people}}`
  needs_help                    | `Needs help`
  safe                          | `Safe`
  needs_rescue                  | `Needs rescue`
  no_answer                     | `No answer`
  span(first: Text, last: Text) | `{first} to {last}`
  leader                        | `Leader`
  name                          | `Name`
  phone                         | `Phone`
}

Say is translated

pub view Title(heading: Heading, title: Str, mark: Str = "", groups: Str = "", detail: Str) {
  <div class="title">
    if not mark.is_empty() { <span class="mark" aria-hidden="true">{mark}</span> }
    <div>
      <p>{"{heading.neighborhood} {say(:safety_check)}".trim()}</p>
      <h2>
        {title}
        if not groups.is_empty() { " "<span class="group-names">{groups}</span> }
      </h2>
      <p class="detail">{detail}</p>
    </div>
  </div>
}

// From the first door of a sheet to its last.
pub fn span_of(sheet: [Line]) -> Text {
  (first, last) = (sheet[0].address, sheet[sheet.size - 1].address)
  if first == last { short_label(first) } else { say(:span(short_label(first), short_label(last))) }
}

// It's empty unless the groups are followed.
pub fn groups_on(sheet: [Line]) -> Text {
  group_names.names_of(sheet.filter_map(line => line.group))
}

// The name of a line's group, and whom to call in it.
pub view GroupAndLeader(line: Line) {
  group = line.group else return

  <div class="group-and-leader">
    <span class="group-name">{group_names.name_of(group)}</span>
    if line.leader is some(leader) { " {say(:leader)} "<WhomToCall leader={leader}/> }
  </div>
}

view WhomToCall(leader: Leader) {
  <span class="leader">
    if leader.name is some(name) { <b lang="ja">{name}</b> } else { <Blank label={say(:name)}/> }
    " "
    if leader.phone is some(phone) { <b>{phone}</b> } else { <Blank label={say(:phone)}/> }
  </span>
}

fn short_label(address: Address) -> Text { Address { ..address, building: "" }.label() }

// A household that shares nothing gets a blank, and no remark that would single it out.
pub view Details(shared: Shared) {
  facts = spelling.distinct(shared.people).map(count => people_label(count))
    + spelling.distinct(shared.phones)

  if shared.names.first() is some(name) { <b class="name" lang="ja">{name}</b> }
  if not facts.is_empty() {
    <span class="facts">
      for at, fact in facts key at {
        if at > 0 { " · " }
        <span>{fact}</span>
      }
    </span>
  }
  if not shared.help.is_empty() {
    words = spelling.distinct(shared.help).join(" / ")
    <span class="help" lang="ja">
      <b>{say(:needs_help)}</b>
      if not words.is_empty() { " {words}" }
    </span>
  }
}

fn people_label(written: Str) -> Text { say(:people(written.to_int() else return written)) }

pub view OutcomeHeadings() {
  <th scope="col" class="outcome">{say(:safe)}</th>
  <th scope="col" class="outcome">{say(:needs_rescue)}</th>
  <th scope="col" class="outcome">{say(:no_answer)}</th>
}

pub view OutcomeBoxes() {
  for column in 0..3 { <td class="outcome"><span class="box"></span></td> }
}

// Something to fill in by hand.
pub view Blank(label: Str) {
  <span class="blank">{label}</span>
}
