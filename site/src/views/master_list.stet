// The papers that stay at the meeting point: the master list, and the unclear addresses.
import messages
import ../rules/papers { Heading, Line, Papers, UnclearLine }
import ../rules/rounds { letter }
import ./group_names
import ./paper_parts {
  Blank, Details, GroupAndLeader, OutcomeBoxes, OutcomeHeadings, Title, span_of,
}
import ./problems

table Say                                      | text: Literal? {
  master_list                                  | `Master list`
  tally(total: Int, walked: Int, unclear: Int) | `{total, plural, one {# household} other {# households}}: {walked} on rounds, and {unclear} on the unclear address list`
  kept_by                                      | `Kept by`
  round                                        | `Round`
  stretch                                      | `Stretch`
  households                                   | `Households`
  volunteers                                   | `Volunteers`
  left                                         | `Left`
  back                                         | `Back`
  number                                       | `No.`
  address                                      | `Address`
  household                                    | `Household`
  unclear_list                                 | `Unclear addresses`
  unclear_count(count: Int)                    | `{count, plural, one {# household is} other {# households are}} on no round`
  unclear_advice                               | `Nobody has been sent to these. Ask the secretary, who can look each one up by its line in the roster.`
  line                                         | `Line`
  known                                        | `What’s known of the address`
}

Say is translated

pub view MasterList(papers: Papers, heading: Heading) {
  walked = papers.sheets.sum(sheet => sheet.size)

  <article class="paper master">
    <header>
      <Title
        heading={heading}
        title={say(:master_list)}
        detail={say(:tally(walked + papers.unclear.size, walked, papers.unclear.size))}
      />
      <div class="blanks"><Blank label={say(:kept_by)}/></div>
    </header>
    <Dispatch sheets={papers.sheets}/>
    <table class="everyone">
      <thead>
        <tr>
          <th scope="col" class="stop">{say(:number)}</th>
          <th scope="col" class="address">{say(:address)}</th>
          <th scope="col">{say(:household)}</th>
          <OutcomeHeadings/>
        </tr>
      </thead>
      for round, sheet in papers.sheets key round { <RoundRows round={round} sheet={sheet}/> }
    </table>
  </article>
}

// Who has gone where, and whether they've come back.
view Dispatch(sheets: List<List<Line>>) {
  <table class="dispatch">
    <thead>
      <tr>
        <th scope="col" class="outcome">{say(:round)}</th>
        <th scope="col">{say(:stretch)}</th>
        <th scope="col" class="count">{say(:households)}</th>
        <th scope="col" class="volunteers">{say(:volunteers)}</th>
        <th scope="col" class="outcome">{say(:left)}</th>
        <th scope="col" class="outcome">{say(:back)}</th>
      </tr>
    </thead>
    <tbody>
      for round, sheet in sheets key round {
        <tr>
          <td class="outcome"><b>{letter(round)}</b></td>
          <td>
            for at, lines in sheet.chunks_by(line => line.group) key at {
              <GroupAndLeader line={lines[0]}/>
            }
            {span_of(sheet)}
          </td>
          <td class="count">"{sheet.size}"</td>
          <td></td>
          <td class="outcome">":"</td>
          <td class="outcome">":"</td>
        </tr>
      }
    </tbody>
  </table>
}

view RoundRows(round: Size, sheet: List<Line>) {
  <tbody>
    for at, line in sheet key at {
      <tr>
        <td class="stop">"{letter(round)}{at + 1}"</td>
        <td class="where" lang="ja">{line.address.label()}</td>
        <td class="who"><Details shared={line.shared}/></td>
        <OutcomeBoxes/>
      </tr>
    }
  </tbody>
}

pub view UnclearList(lines: List<UnclearLine>, heading: Heading) {
  <article class="paper unclear">
    <header>
      <Title
        heading={heading}
        title={say(:unclear_list)}
        mark="?"
        detail={say(:unclear_count(lines.size))}
      />
    </header>
    <p class="advice">{say(:unclear_advice)}</p>
    <table>
      <thead>
        <tr>
          <th scope="col" class="stop">{say(:line)}</th>
          <th scope="col">{say(:known)}</th>
          <th scope="col">{say(:household)}</th>
          <OutcomeHeadings/>
        </tr>
      </thead>
      <tbody>
        for line in lines key line.roster_line {
          <tr>
            <td class="stop">"{line.roster_line}"</td>
            <td class="where">
              <b lang="ja">{line.known()}</b>
              if line.group is some(number) {
                <span class="group-names">{group_names.name_of(:numbered(number))}</span>
              }
              <small>{problems.explain(line.doubt.problem)}</small>
            </td>
            <td class="who"><Details shared={line.shared}/></td>
            <OutcomeBoxes/>
          </tr>
        }
      </tbody>
    </table>
  </article>
}
