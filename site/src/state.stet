// What the page knows. The pasted text is the only record of the roster: every correction is
// written back into it, and everything else is worked out from it.
import storage
import extra/code_view
import ./rules/columns
import ./rules/door_groups
import ./rules/heading_edits
import ./rules/headings { Role }
import ./rules/papers { Heading }
import ./rules/plan
import ./rules/roster
import ./rules/rounds { Settings }

const sample: Str = embed "sample.csv"

// The roster is private, and the computer may be the community hall's. So only this tab keeps it.
const roster_key = "roster"

pub var text = Storage.get(:tab, roster_key) else ""

// Whether the text would still be here after a reload.
pub var is_kept = true

live saved_settings = storage.slot("settings", Settings {})
live saved_heading = storage.slot("heading", Heading {})
pub live settings = @saved_settings.value
pub live heading = @saved_heading.value

pub live sections = columns.sections_of(@text)
pub live entries = roster.entries_of(@sections)
pub live households = plan.households_of(@entries)
pub live group_count = door_groups.count(@households)
pub live current_plan = plan.make(@households, @settings)
pub live round_minutes = @current_plan.rounds.map(round => rounds.minutes_for(round, @settings))
pub live is_sample = @text == sample
pub live has_sample_rows = @text.contains(sample.lines()[1])

task keep_text {
  restart on @text

  // If there's no room, an older roster mustn't come back in its place.
  @is_kept = Storage.set(:tab, roster_key, @text)
  if not @is_kept { _ = Storage.set(:tab, roster_key, none) }
}

// Back and Forward bring a page back as it was left, though the other language's may have changed
// the roster since.
task catch_up {
  loop {
    await Window.wait_for(["pageshow"])
    kept = Storage.get(:tab, roster_key)

    // If the browser wouldn't keep this page's roster, and has none, this is the only copy.
    if @is_kept or kept is not none { @text = kept else "" }
  }
}

pub fn load_sample() { @text = sample }

pub fn replace_text(new_text: Str) { @text = new_text }

pub fn set_settings(settings: Settings) { @saved_settings.set(settings) }

pub fn set_heading(heading: Heading) { @saved_heading.set(heading) }

pub fn set_role(section: Int, column: Int, role: Role) {
  @text = heading_edits.with_role(@text, @sections[section], column, role)
}

// This view is here because only a var's own file can tie a field to it.
pub view TextField(label: Str, placeholder: Str) {
  <code_view.CodeField
    id="roster"
    aria-label={label}
    placeholder={placeholder}
    lang="ja"
    indent={"\t"}
    value={edit @text}
  />
}
