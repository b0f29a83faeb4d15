// The large sheet that a team carries on its round.
import messages
import ../rules/papers { Heading, Line }
import ../rules/rounds
import ../rules/walk { coarsened }
import ./paper_parts {
  Blank, Details, GroupAndLeader, OutcomeBoxes, OutcomeHeadings, Title, groups_on, span_of,
}

table Say                                      | text: Literal? {
  round(letter: Text)                          | `Round {letter}`
  detail(count: Int, span: Text)               | `{count, plural, one {# household} other {# households}}, {span}`
  volunteers                                   | `Volunteers`
  date                                         | `Date and time`
  number                                       | `No.`
  door                                         | `Door`
  household                                    | `Household`
  notes                                        | `Notes`
  block(town: Text, district: Int, block: Int) | `{town} District {district}, block {block}`
  advice                                       | `Knock at every door, named or not. Stay out of damaged buildings. For fire or injury, call 119.`
  return_to(place: Text)                       | `Bring this sheet back to {place}.`
  return_it                                    | `Bring this sheet back to the meeting point.`
  ending(letter: Text)                         | `End of round {letter}`
}

Say is translated

pub view CheckSheet(round: Size, sheet: List<Line>, heading: Heading) {
  letter = rounds.letter(round)
  place = heading.meeting_point.trim()

  <article class="paper sheet">
    <header>
      <Title
        heading={heading}
        title={say(:round(letter))}
        mark={letter}
        groups={groups_on(sheet)}
        detail={say(:detail(sheet.size, span_of(sheet)))}
      />
      <div class="blanks"><Blank label={say(:volunteers)}/><Blank label={say(:date)}/></div>
    </header>
    <p class="advice">
      "{say(:advice)} "
      <b>
        {if place.is_empty() { say(:return_it) } else { say(:return_to(place)) }}
      </b>
    </p>
    <table>
      <thead>
        <tr>
          <th scope="col" class="stop">{say(:number)}</th>
          <th scope="col" class="where">{say(:door)}</th>
          <th scope="col">{say(:household)}</th>
          <OutcomeHeadings/>
          <th scope="col" class="notes">{say(:notes)}</th>
        </tr>
      </thead>
      <tbody>
        for at, line in sheet key at {
          begins_group = at == 0 or line.group != sheet[at - 1].group
          if begins_group and line.group is not none {
            <tr class="group-start"><th colspan="7"><GroupAndLeader line={line}/></th></tr>
          }
          if begins_group
              or coarsened(line.address, :block) != coarsened(sheet[at - 1].address, :block) {
            <BlockRow line={line}/>
          }
          <DoorRow stop="{letter}{at + 1}" line={line}/>
        }
      </tbody>
    </table>
    // A long round runs on to more pages, so this shows that none of them has been left behind.
    <p class="ending">{say(:ending(letter))}</p>
  </article>
}

view BlockRow(line: Line) {
  lot = line.address.lot

  <tr class="block-start">
    <th colspan="7">{say(:block(line.address.town, lot.district, lot.block)).trim()}</th>
  </tr>
}

// Each row has its round's letter and its whole address, so a second page makes sense by itself.
view DoorRow(stop: Str, line: Line) {
  <tr>
    <td class="stop">{stop}</td>
    <td class="where">
      <b>{line.address.lot.label()}</b>
      if not line.address.door_label().is_empty() {
        " "<b class="room">{line.address.door_label()}</b>
      }
      if not line.address.building.is_empty() {
        <span class="building-name" lang="ja">{line.address.building}</span>
      }
    </td>
    <td class="who"><Details shared={line.shared}/></td>
    <OutcomeBoxes/>
    <td></td>
  </tr>
}
