// Opens a roster from a file, and saves one with its corrections.
import browser
import icons { Icon }
import messages
import uploads
import widgets/toasts
import ../state
import ./changes

table Say              | text: Literal? {
  open                 | `Open a file`
  save                 | `Save a copy`
  opened(name: Text)   | `{name} was opened.`
  not_text(name: Text) | `{name} isn’t a text or CSV file. Copy its cells and paste them here instead.`
}

Say is translated

pub view OpenButton() {
  <uploads.FileButton accept=".csv,.tsv,.txt" multiple={false} on.files={open(value)}>
    <Icon name={icons.folder_open}/>{say(:open)}
  </uploads.FileButton>
}

// It's saved as plain text, since a spreadsheet that opened it as CSV would turn 1-2-3 into a date.
pub view SaveButton() {
  <button on.click={Files.download(File([state.text], "roster.txt"))}>
    <Icon name={icons.download}/>{say(:save)}
  </button>
}

action open(files: List<File>) {
  restart if running

  file = files.first() else return
  name = Files.name(file)
  if await read_text(file) is some(text) {
    changes.make(text, say(:opened(name)))
  } else {
    toasts.show(say(:not_text(name)), kind: :error)
  }
}

// Excel in Japan saves CSV as Shift JIS, and "Unicode text" as UTF-16. On a Mac, its lines may end
// in CR alone.
fn read_text(file: File) -> Text? {
  bytes = try await Files.read_bytes(file)
  encoding = if bytes.starts_with([0xff, 0xfe]) {
    "utf-16le"
  } else if bytes.utf8() is none {
    "shift_jis"
  } else {
    "utf-8"
  }

  text = TextDecoder(encoding).decode(bytes)
  if text.has(0) {
    none
  } else {
    text.replace("\r\n", "\n").replace("\r", "\n").lines().join("\n")
  }
}
