// What the page says before it has a roster. Its pictures are made by the real stages.
import icons { Icon }
import messages
import ../rules/address
import ../rules/columns
import ../rules/plan
import ../rules/roster
import ../rules/rounds { Settings }
import ../state
import ./street { Street }

table Say    | text: Literal? {
  headline   | `After the quake, knock on every door.`
  pitch      | `Paste your neighborhood’s roster, however it’s written. You get a fair round for each team, in walking order, on large sheets that show only what residents agreed to share.`
  try_sample | `Try a sample neighborhood`
}

Say is translated

const spellings: List<Text> = ["一丁目二番三号", "１－２－３", "1丁目2-3"]

const little_roster = """
  住所,要支援
  1-2-1
  1-2-2,○
  1-2-3-101
  1-2-3-102
  1-2-3-201
  1-2-3-202
  1-2-3-301
  1-2-3-302
  1-2-5
  1-2-6,○
  1-2-8
  """

pub view Welcome() {
  entries = roster.entries_of(columns.sections_of(little_roster))
  little_plan = plan.make(plan.households_of(entries), Settings { teams: 3 })

  <section class="welcome">
    <div class="words">
      <h2>{say(:headline)}</h2>
      <p>{say(:pitch)}</p>
      <button class="primary" on.click={try_sample()}>
        {say(:try_sample)}<Icon name={icons.arrow_right}/>
      </button>
    </div>
    <div class="picture" aria-hidden="true">
      <div class="spellings" lang="ja">
        for spelling in spellings { <span>{spelling}</span> }
        <Icon name={icons.arrow_right}/>
        <b>{address.parse(spellings[0]).address()?.label() else ""}</b>
      </div>
      <Street all={little_plan.rounds}/>
    </div>
  </section>
}

// The button goes with the welcome, so the focus needs somewhere else to be.
fn try_sample() {
  state.load_sample()
  Window.focus_match(".steps [aria-selected=true]", 0)
}
