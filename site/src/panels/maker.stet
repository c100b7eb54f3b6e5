// The page while a dance is being made.
import widgets/dialog
import ../looking
import ../making
import ../rules/commentary
import ../rules/draft { Draft }
import ../rules/puzzle
import ../rules/words
import ../stage/stage { Stage }
import ./call_pad { CallPad }
import ./remark { Remark }
import ./ribbon { Ribbon }
import ./roster { Roster }
import ./setting_out { SettingOut }

pub view Maker(draft: Draft) {
  live is_calling = draft.doing == :calling

  <div class="heading">
    <div>
      <p class="eyebrow">"Make a dance"</p>
      <h2>
        if @is_calling { "Call the steps" } else { "Set out the green" }
      </h2>
    </div>
    <p class="tally">
      <strong>{words.calls(draft.history.size)}</strong>
      <span>"{puzzle.most_calls} at most"</span>
    </p>
    <div class="advice row">
      if @is_calling {
        <button class="small" on.click={making.turn_to(:setting_out)}>"Change the green"</button>
      }
      <button class="small" on.click={ask_to_give_up()}>"Give up"</button>
    </div>
  </div>
  if @is_calling { <Calling draft={draft}/> } else { <SettingOut draft={draft}/> }
}

action ask_to_give_up() {
  skip if running

  if await dialog.confirm("Give up this draft?", accept: "Give up", is_destructive: true) {
    making.give_up()
  }
}

view Calling(draft: Draft) {
  live dance = draft.dance()

  <div class="scene">
    // A tenth call would do nothing, so there's nothing to preview.
    <Stage
      dance={@dance}
      is_moving={making.is_moving}
      considered={if draft.is_full() { none } else { looking.previewed }}
      has_trails={false}
    />
    <Ribbon dance={@dance}/>
  </div>
  <div class="desk">
    <CallPad/>
    <Remark usual={commentary.of(@dance)} refusal={making.refusal}/>
    <Keeping draft={draft}/>
    <Roster dance={@dance}/>
  </div>
}

view Keeping(draft: Draft) {
  // The draft as it was when keeping it was last tried. An objection shows until that changes.
  var tried: Draft? = none

  <form
    class="keeping"
    on.submit={
      @tried = draft
      making.keep()
    }
  >
    <label>
      "Title"
      <input autocomplete="off" value={draft.title} on.input={making.set_title(value)}/>
    </label>
    <button class="primary">"Keep this dance"</button>
    if @tried == draft and draft.objection() is some(reason) {
      <p class="danger" role="alert">{reason}</p>
    }
  </form>
}
