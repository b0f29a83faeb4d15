// The last step, which shows the papers just as they'll be printed.
import icons { Icon }
import messages
import ../rules/papers { Heading }
import ../state
import ./check_sheet { CheckSheet }

table Say       | text: Literal? {
  neighborhood  | `Neighborhood`
  meeting_point | `Meeting point`
  print         | `Print`
  print_now     | `Print these`
  about         | `A4, in black and white. Every page has only what its households agreed to share. Print them now, since the power may be out when they’re needed.`
}

Say is translated

pub view PrintStep() {
  live pages = papers.of(state.current_plan)

  <div class="print-room">
    <Options/>
    <div class="papers">
      for round, sheet in @pages.sheets key round {
        <CheckSheet round={round} sheet={sheet} heading={state.heading}/>
      }
    </div>
  </div>
}

view Options() {
  <section class="card stack options">
    <h2>{say(:print)}</h2>
    <label>
      {say(:neighborhood)}
      <input
        value={state.heading.neighborhood}
        on.input={state.set_heading(Heading { ..state.heading, neighborhood: value })}
      />
    </label>
    <label>
      {say(:meeting_point)}
      <input
        value={state.heading.meeting_point}
        on.input={state.set_heading(Heading { ..state.heading, meeting_point: value })}
      />
    </label>
    <button class="primary" on.click={Window.print()}>
      <Icon name={icons.printer}/>{say(:print_now)}
    </button>
    <small class="muted">{say(:about)}</small>
  </section>
}
