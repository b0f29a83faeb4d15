// The page's frame: a tab for each stage, with what that stage has made of the roster.
import icons { Icon }
import locale
import messages
import site
import widgets/dialog
import widgets/tabs
import widgets/toasts
import widgets/tooltips
import ./state
import ./views/addresses_step { AddressesStep }
import ./views/households_step { HouseholdsStep }
import ./views/print_step { PrintStep }
import ./views/roster_step { RosterStep }
import ./views/rounds_step { RoundsStep }
import ./views/welcome { Welcome }

const config = site.Config { base: "./", stylesheets: ["style.css", "paper.css"] }

type Step = roster | addresses | households | rounds | print

table Say                          | text: Literal? {
  title                            | `Roster to Doorknock Sheets`
  steps                            | `Steps`
  step(step: Step)                 | `{step, select, roster {Roster} addresses {Addresses} households {Households} rounds {Rounds} other {Print}}`
  next(step: Text)                 | `Next: {step}`
  rows(count: Int)                 | `{count, plural, one {# row} other {# rows}}`
  unclear(count: Int)              | `{count, plural, =0 {All clear} other {# unclear}}`
  households(count: Int)           | `{count, plural, one {# household} other {# households}}`
  rounds(count: Int, minutes: Int) | `{count, plural, =0 {None yet} one {# round, {minutes} min} other {# rounds, ≤ {minutes} min}}`
  sheets(count: Int)               | `{count, plural, one {# check sheet} other {# check sheets}}`
  print_from_last_step             | `This step is private. Go to step 5 to print the sheets.`
  not_kept                         | `This browser won’t keep the roster. Save a copy before you reload the page or change its language.`
  nothing_yet                      | `There’s nothing here until there’s a roster.`
  go_paste                         | `Paste a roster`
}

Say is translated

var step = Step.roster

view Page() {
  <div class="app">
    <header class="masthead">
      <h1><Icon name={icons.door_open}/>{say(:title)}</h1>
      <LanguageLink/>
    </header>
    <main>
      if state.text.is_blank() { <Welcome/> }
      if not state.is_kept and not state.text.is_blank() {
        <p class="alert warning private not-kept" role="alert">{say(:not_kept)}</p>
      }
      <tabs.Tabs
        id="steps"
        class="steps"
        aria-label={say(:steps)}
        items={Step.all}
        selected={@step}
        on.select={@step = value}
      >
        view label(step) { <StepLabel step={step}/> }
      </tabs.Tabs>
      <tabs.Panel id="steps" class.private={@step is not :print}><CurrentStep/></tabs.Panel>
      if @step is not :print { <p class="only-on-paper">{say(:print_from_last_step)}</p> }
    </main>
    <dialog.ConfirmDialog/>
    <toasts.ToastList/>
    <tooltips.Tooltips/>
  </div>
}

// A static host goes by the file's name, and `stet run` by the query. The roster stays in the tab.
view LanguageLink() {
  if locale.language() == "ja" {
    <a class="button ghost" href="index.html?lang=en" lang="en">
      <Icon name={icons.languages}/>"English"
    </a>
  } else {
    <a class="button ghost" href="index.ja.html?lang=ja" lang="ja">
      <Icon name={icons.languages}/>"日本語"
    </a>
  }
}

view StepLabel(step: Step) {
  has_problem = step is :addresses and not state.current_plan.unclear.is_empty()

  <span class="step-number" aria-hidden="true">"{Int(step) + 1}"</span>
  <span class="step-name">{say(:step(step))}</span>
  if not state.entries.is_empty() {
    <small class="step-result" class.warning={has_problem}>{result_of(step)}</small>
  }
}

fn result_of(step: Step) -> Text {
  match step {
    :roster => say(:rows(state.entries.size))
    :addresses => say(:unclear(state.current_plan.unclear.size))
    :households => say(:households(state.households.size))
    :rounds => say(:rounds(state.round_minutes.size, state.round_minutes.max() else 0))
    :print => say(:sheets(state.round_minutes.size))
  }
}

view CurrentStep() {
  if @step is not :roster and state.entries.is_empty() {
    <div class="empty">
      <p>{say(:nothing_yet)}</p>
      <button class="primary" on.click={@step = :roster}>{say(:go_paste)}</button>
    </div>
    return
  }

  match @step {
    :roster => <RosterStep/>
    :addresses => <AddressesStep/>
    :households => <HouseholdsStep/>
    :rounds => <RoundsStep/>
    :print => <PrintStep/>
  }
  if Step.all.get(Int(@step) + 1) is some(next) and not state.entries.is_empty() {
    <footer class="onward">
      <button class="primary" on.click={go_to(next)}>
        {say(:next(say(:step(next))))}<Icon name={icons.arrow_right}/>
      </button>
    </footer>
  }
}

// The button that was pressed is at the foot of the page, and the next step is read from its top.
fn go_to(next: Step) {
  @step = next
  Window.focus_match(".steps [aria-selected=true]", 0)
}
