// The first step, where the secretary pastes the roster and checks that its columns were
// understood.
import icons { Icon }
import messages
import widgets/dialog
import ../rules/columns { Section }
import ../rules/groups
import ../rules/heading_edits
import ../rules/headings { Role }
import ../state
import ./roster_files { OpenButton, SaveButton }

table Say                         | text: Literal? {
  roster                          | `Roster`
  paste_here                      | `Paste the roster here, from a spreadsheet or as lines with commas.`
  stays_here                      | `It stays in this tab, and is sent nowhere. Save a copy to keep your corrections, and clear it if the computer is shared.`
  is_sample                       | `This is a sample, and everyone in it is invented. Clear it before you paste your own.`
  clear                           | `Clear`
  ask_clear                       | `Clear the roster?`
  corrections_go                  | `Any corrections that you made here go with it.`
  columns                         | `Columns`
  columns_from(line: Int)         | `Columns from line {line}`
  column(number: Int)             | `Column {number}`
  role_of(number: Int, line: Int) | `Column {number}, from line {line}`
  only_objects                    | `This column can only object. A no or an “only” here makes the whole row a no, and anything else is ignored.`
  withdraws                       | `This column is for withdrawals. A blank, なし, 無し or 無 leaves the row’s consent alone. Anything else, even a date, makes the whole row a no.`
  unread                          | `This column isn’t read until you choose its role, since the remark in its heading may mean that it isn’t the household’s own.`
  group_printed                   | `The group is printed for everyone, like the address, with or without consent. Only its number is printed, and never the cell’s words.`
  group_ignored                   | `Only the leftmost Group column is read, so this one is ignored.`
  no_consent                      | `No column records consent, so these households will be printed as addresses only.`
  role(role: Role)                | `{role, select, full_name {Name} address {Address} building {Building name} room {Room} people {People} phone {Phone} help {Help needed} consent {Consent} group {Group} other {Not used}}`
  how_consent                     | `How consent is read`
  consent_all                     | `Name, number of people, phone and help needed are printed.`
  consent_some                    | `Only the details that are listed are printed.`
  consent_none                    | `Only the address is printed. The same goes for a blank, or anything that isn’t understood.`
  how_leader                      | `How to mark a group’s leader`
  leader_mark                     | `Put one of these words alone in a cell, in a column that’s “Not used”, such as one for notes. The row must give its group too. If a group has several, the first line leads.`
  leader_printed                  | `While the rounds follow the groups, the leader’s name and phone are printed beside the group, if they’ve agreed to share them. What isn’t printed is left blank, to fill in by hand.`
}

Say is translated

const example = "氏名,住所,人数,電話,要支援,同意\n山田 花子,一丁目二番三号,2,090-0000-0000,車椅子,○"

pub view RosterStep() {
  <div class="workbench">
    <section class="stack">
      <header class="row">
        <h2>{say(:roster)}</h2>
        <div class="row end">
          <OpenButton/>
          if not state.text.is_blank() {
            <SaveButton/>
            <button on.click={clear()}><Icon name={icons.eraser}/>{say(:clear)}</button>
          }
        </div>
      </header>
      if state.has_sample_rows { <p class="alert primary">{say(:is_sample)}</p> }
      <state.TextField label={say(:roster)} placeholder="{say(:paste_here)}\n\n{example}"/>
      <p class="muted hint"><Icon name={icons.lock}/>{say(:stays_here)}</p>
    </section>
    <aside class="stack">
      for at, section in state.sections key at { <Columns section_at={at} section={section}/> }
      <ConsentGuide/>
      <LeaderGuide/>
    </aside>
  </div>
}

action clear() {
  skip if running

  is_sure = state.is_sample
    or await dialog.confirm(
      say(:ask_clear),
      detail: say(:corrections_go),
      accept: say(:clear),
      is_destructive: true,
    )
  if is_sure {
    state.replace_text("")
    Window.focus("roster")
  }
}

view Columns(section_at: Int, section: Section) {
  line = (section.heading else section.rows[0]).line

  <section class="card stack">
    <h3>
      {if state.sections.size == 1 { say(:columns) } else { say(:columns_from(line)) }}
    </h3>
    <ul class="column-list">
      for at, column in section.columns key at {
        <li>
          <div>
            <b>{section.heading?.cell(at) else say(:column(at + 1))}</b>
            <small class="muted" lang="ja">{example_of(section, at)}</small>
          </div>
          <select
            aria-label={say(:role_of(at + 1, line))}
            disabled={not heading_edits.can_change(section, at)}
            value={column.role}
            on.change={state.set_role(section_at, at, value)}
          >
            for choice in Role.all {
              <option value={choice.name}>{say(:role(choice))}</option>
            }
          </select>
          if column.role is :group {
            <p class="about-group">
              {say(if section.group_column() == at { :group_printed } else { :group_ignored })}
            </p>
          }
          if column.is_unread {
            <p class="alert warning unread">{say(:unread)}</p>
          }
          match column.veto {
            some(:objection) => <p class="only-objects">{say(:only_objects)}</p>
            some(:withdrawal) => <p class="withdraws">{say(:withdraws)}</p>
            none => {}
          }
        </li>
      }
    </ul>
    if not section.has(:consent) { <p class="alert warning">{say(:no_consent)}</p> }
  </section>
}

fn example_of(section: Section, column: Int) -> Text {
  section.rows.first_where(row => not row.cell(column).is_empty())?.cell(column) else ""
}

view ConsentGuide() {
  <section class="card stack">
    <h3>{say(:how_consent)}</h3>
    <dl class="guide">
      <dt lang="ja"><kbd>"○"</kbd><kbd>"可"</kbd><kbd>"yes"</kbd></dt>
      <dd>{say(:consent_all)}</dd>
      <dt lang="ja"><kbd>"氏名と支援のみ"</kbd><kbd>"name only"</kbd></dt>
      <dd>{say(:consent_some)}</dd>
      <dt lang="ja"><kbd>"×"</kbd><kbd>"不可"</kbd><kbd>"no"</kbd></dt>
      <dd>{say(:consent_none)}</dd>
    </dl>
  </section>
}

view LeaderGuide() {
  <section class="card stack leader-guide">
    <h3>{say(:how_leader)}</h3>
    <dl class="guide">
      <dt lang="ja">
        for mark in groups.leader_marks { <kbd>{mark}</kbd> }
      </dt>
      <dd>{say(:leader_mark)}</dd>
      <dd>{say(:leader_printed)}</dd>
    </dl>
  </section>
}
