// Changes the roster's text, and offers to take the change back.
import messages
import widgets/toasts
import ../state

table Say  | text: Literal? {
  undo     | `Undo`
  too_late | `That can’t be undone, because the roster has changed since.`
}

Say is translated

pub action make(new_text: Text, notice: Text) {
  overlap if running

  before = copy state.text
  state.replace_text(new_text)
  if not await toasts.show_with_button(notice, say(:undo)) { return }

  // Going back now would also undo whatever has been done since.
  if state.text == new_text {
    state.replace_text(before)
  } else {
    toasts.show(say(:too_late), kind: :warning)
  }
}
