// A puzzle in which the player calls steps to morris dancers who lag by different counts.
import site
import widgets/dialog
import widgets/toasts
import ./adding
import ./keys
import ./making
import ./panels/dancing { Dancing }
import ./panels/help_dialog { HelpDialog }
import ./panels/maker { Maker }
import ./panels/masthead { Masthead }
import ./panels/programme_dialog { ProgrammeDialog }
import ./panels/working_dialog { WorkingDialog }

const config = site.Config { base: "./" }

with adding.Pace = adding.FullSpeed {}

var is_browsing = false
var is_reading_help = false

view Page() {
  <div class="page" on.keydown={keys.press(event)} on.keyup={keys.release(event)}>
    <Masthead on.browse={@is_browsing = true} on.help={@is_reading_help = true}/>
    <main>
      if making.open is some(draft) {
        <Maker draft={draft}/>
      } else {
        <Dancing on.browse={@is_browsing = true}/>
      }
    </main>
    <toasts.ToastList/>
    <dialog.ConfirmDialog/>
    if @is_reading_help { <HelpDialog on.close={@is_reading_help = false}/> }
    if @is_browsing { <ProgrammeDialog on.close={@is_browsing = false}/> }
    if adding.is_working { <WorkingDialog/> }
  </div>
}
