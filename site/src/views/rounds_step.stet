// The fourth step, where the walk is shared among the teams.
import icons { Icon }
import messages
import ../rules/rounds { Settings, Teams }
import ../rules/walk { Grain, Stop }
import ../state
import ./group_names
import ./street { HelpMark, Street, color_of }

table Say                                      | text: Literal? {
  teams                                        | `Teams`
  fewer                                        | `One team fewer`
  more                                         | `One more team`
  follow_groups                                | `Follow the groups`
  groups(count: Int)                           | `{count, plural, one {There’s # group.} other {There are # groups.}}`
  visit                                        | `Minutes for each household`
  help                                         | `Extra minutes for help`
  minutes(count: Int)                          | `{count} min`
  kept_whole                                   | `Never split a`
  grain(grain: Grain)                          | `{grain, select, door {Door} floor {Floor} building {Building} other {Block}}`
  spare(count: Int)                            | `{count, plural, one {# team has} other {# teams have}} no round, because the walk can’t be split any finer.`
  round(letter: Text)                          | `Round {letter}`
  households(count: Int)                       | `{count, plural, one {# household} other {# households}}`
  needing_help(count: Int)                     | `{count} needing help`
  walk                                         | `The walk`
  walk_help                                    | `Block by block, and up each building from its lowest floor. Each door shows its round.`
  needs_help                                   | `Needs help`
  no_walk                                      | `No address is clear yet, so there’s nothing to walk.`
  tally(walked: Int, unclear: Int, total: Int) | `{walked} on rounds + {unclear} unclear = {total, plural, one {# household} other {# households}}`
}

Say is translated

pub view RoundsStep() {
  var picked: Int? = none
  live plan = state.current_plan
  live shown = if @picked is some(round) and round < @plan.rounds.size { @picked } else { none }

  <div class="planner">
    <div class="stack">
      <Controls/>
      <RoundList picked={@shown} on.pick={@picked = if @shown == value { none } else { value }}/>
    </div>
    <section class="card stack">
      <header class="row">
        <hgroup><h2>{say(:walk)}</h2><p>{say(:walk_help)}</p></hgroup>
        <small class="hint end"><HelpMark/>{say(:needs_help)}</small>
      </header>
      if @plan.rounds.is_empty() { <p class="empty">{say(:no_walk)}</p> }
      <Street all={@plan.rounds} picked={@shown}/>
      <p class="tally muted">
        {say(
          :tally(@plan.rounds.sum(round => round.size), @plan.unclear.size, state.households.size)
        )}
      </p>
    </section>
  </div>
}

view Controls() {
  live settings = state.settings

  <section class="card stack">
    <TeamStepper/>
    if state.group_count > 0 { <GroupSwitch/> }
    <label>
      <span class="caption">{say(:visit)}<b>{say(:minutes(@settings.visit_minutes))}</b></span>
      <input
        type="range"
        aria-label={say(:visit)}
        min="1"
        max="15"
        value={@settings.visit_minutes}
        on.input={state.set_settings(Settings { ..state.settings, visit_minutes: value })}
      />
    </label>
    <label>
      <span class="caption">{say(:help)}<b>{say(:minutes(@settings.help_minutes))}</b></span>
      <input
        type="range"
        aria-label={say(:help)}
        min="0"
        max="30"
        value={@settings.help_minutes}
        on.input={state.set_settings(Settings { ..state.settings, help_minutes: value })}
      />
    </label>
    <div class="caption">
      {say(:kept_whole)}
      <div class="segmented" role="group" aria-label={say(:kept_whole)}>
        for grain in Grain.all {
          <button
            class="small"
            aria-pressed={grain == @settings.kept_whole}
            on.click={state.set_settings(Settings { ..state.settings, kept_whole: grain })}
          >
            {say(:grain(grain))}
          </button>
        }
      </div>
    </div>
  </section>
}

view TeamStepper() {
  live teams = state.settings.teams

  fn set_teams(count: Int) {
    state.set_settings(Settings { ..state.settings, teams: Teams.of(count) else return })
  }

  <div class="caption">
    <h2>{say(:teams)}</h2>
    <div class="stepper">
      <button
        class="icon"
        aria-label={say(:fewer)}
        disabled={@teams == 1}
        on.click={set_teams(@teams - 1)}
      >
        <Icon name={icons.minus}/>
      </button>
      <input
        aria-label={say(:teams)}
        inputmode="numeric"
        value={@teams}
        on.change={set_teams(value)}
      />
      <button
        class="icon"
        aria-label={say(:more)}
        disabled={@teams == rounds.most_teams}
        on.click={set_teams(@teams + 1)}
      >
        <Icon name={icons.plus}/>
      </button>
    </div>
  </div>
}

view GroupSwitch() {
  <div class="caption">
    <label>
      <input
        type="checkbox"
        role="switch"
        checked={state.settings.follows_groups}
        on.change={state.set_settings(Settings { ..state.settings, follows_groups: checked })}
      />
      {say(:follow_groups)}
    </label>
    <small class="group-count muted">{say(:groups(state.group_count))}</small>
  </div>
}

view RoundList(picked: Int?, on.pick: Int) {
  live all = state.current_plan.rounds
  live longest = state.round_minutes.max() else 1
  live spare = state.settings.teams - @all.size

  if @spare > 0 and not @all.is_empty() { <p class="alert warning">{say(:spare(@spare))}</p> }
  <div class="round-list">
    for at, round in @all key at {
      <button
        class="plain round round-{color_of(at)}"
        aria-pressed={picked == at}
        on.click={on.pick(at)}
      >
        <RoundSummary at={at} round={round} longest={@longest}/>
      </button>
    }
  </div>
}

view RoundSummary(at: Size, round: List<Stop>, longest: Int) {
  minutes = rounds.minutes_for(round, state.settings)
  visit_minutes = round.size * state.settings.visit_minutes
  helped = rounds.needing_help(round)
  groups = round.filter_map(stop => stop.group)

  <span class="caption">
    <b>{say(:round(rounds.letter(at)))}</b><b class="minutes">{say(:minutes(minutes))}</b>
  </span>
  if not groups.is_empty() {
    <span class="group-names">{group_names.names_of(groups)}</span>
  }
  <span class="bar">
    <span style.width="{100 * visit_minutes / longest}%"></span>
    <span class="for-help" style.width="{100 * (minutes - visit_minutes) / longest}%"></span>
  </span>
  <small class="caption muted">
    <span class="size">{say(:households(round.size))}</span>
    if helped > 0 { <span class="helped">{say(:needing_help(helped))}</span> }
  </small>
}
