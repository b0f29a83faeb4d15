// The last step, which shows the papers just as they'll be printed.
import icons { Icon }
import messages
import ../rules/papers { Heading }
import ../rules/place_names
import ../rules/rounds
import ../state
import ./check_sheet { CheckSheet }
import ./master_list { MasterList, UnclearList }

// Which papers to show and print. A team that has lost its sheet only needs that one again.
type Choice = everything | meeting_point | round(Size)

table Say                  | text: Literal? {
  neighborhood             | `Neighborhood`
  meeting_point            | `Meeting point`
  print                    | `Print`
  print_now                | `Print these`
  about                    | `Use A4, on one side only. Every page has only what its households agreed to share. Print them now, since the power may be out when they’re needed.`
  which                    | `Papers`
  everything               | `Everything`
  for_meeting_point        | `Only the meeting point’s`
  only_round(letter: Text) | `Only round {letter}`
  check_names              | `Check these names`
  about_names              | `These towns and buildings are printed for everyone, with or without consent. If any word here is private, take it out of the roster in step 1.`
  on_line(line: Int)       | `Line {line}`
}

Say is translated

pub view PrintStep() {
  var choice = Choice.everything
  live pages = papers.of(state.current_plan)

  <div class="print-room">
    <Options><Chooser choice={edit @choice} sheets={@pages.sheets.size}/></Options>
    <div class="papers">
      for round, sheet in @pages.sheets key round {
        if @choice is :everything or @choice == :round(round) {
          <CheckSheet round={round} sheet={sheet} heading={state.heading}/>
        }
      }
      if @choice is not :round(_) {
        <MasterList papers={@pages} heading={state.heading}/>
        if not @pages.unclear.is_empty() {
          <UnclearList lines={@pages.unclear} heading={state.heading}/>
        }
      }
    </div>
  </div>
}

view Options(children: view()) {
  <section class="card stack options">
    <h2>{say(:print)}</h2>
    <label>
      {say(:neighborhood)}
      <input
        value={state.heading.neighborhood}
        on.input={state.set_heading(Heading { ..state.heading, neighborhood: value })}
      />
    </label>
    <label>
      {say(:meeting_point)}
      <input
        value={state.heading.meeting_point}
        on.input={state.set_heading(Heading { ..state.heading, meeting_point: value })}
      />
    </label>
    children()
    <button class="primary" on.click={Window.print()}>
      <Icon name={icons.printer}/>{say(:print_now)}
    </button>
    <PlaceNames/>
    <small class="muted">{say(:about)}</small>
  </section>
}

view PlaceNames() {
  live names = place_names.on_papers(state.households)

  if @names.is_empty() { return }
  <section class="place-names">
    <h3>{say(:check_names)}</h3>
    <p>{say(:about_names)}</p>
    <ul>
      for found in @names key found.name {
        <li>
          <b lang="ja">{found.name}</b>" "<small class="muted">{say(:on_line(found.line))}</small>
        </li>
      }
    </ul>
  </section>
}

view Chooser(edit choice: Choice, sheets: Size) {
  live choices = [Choice.everything, :meeting_point].list()
    + List.filled_by(sheets, round => Choice.round(round))

  <label>
    {say(:which)}
    <select value={@choices.find(@choice) else 0} on.change={@choice = @choices[value]}>
      for at, offered in @choices key at { <option value="{at}">{label_of(offered)}</option> }
    </select>
  </label>
}

fn label_of(choice: Choice) -> Text {
  match choice {
    :everything => say(:everything)
    :meeting_point => say(:for_meeting_point)
    :round(round) => say(:only_round(rounds.letter(round)))
  }
}
