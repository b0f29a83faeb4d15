// The page's frame.
import icons { Icon }
import messages
import site
import widgets/dialog
import ./views/roster_step { RosterStep }

const config = site.Config { base: "./" }

table Say | text: Literal? {
  title   | `Roster to Doorknock Sheets`
}

Say is translated

view Page() {
  <div class="app">
    <header class="masthead">
      <h1><Icon name={icons.door_open}/>{say(:title)}</h1>
    </header>
    <main><RosterStep/></main>
    <dialog.ConfirmDialog/>
  </div>
}
