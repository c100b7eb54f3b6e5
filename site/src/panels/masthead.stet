import icons { Icon }
import ../sound

pub view Masthead(on.browse, on.help) {
  <header class="masthead">
    <hgroup>
      <h1>"Dancers a Beat Behind"</h1><p class="wide-only">"a morris dancing puzzle"</p>
    </hgroup>
    <button class="ghost" aria-label="Dances" on.click={on.browse()}>
      <Icon name={icons.layout_grid}/><span class="wide-only">"Dances"</span>
    </button>
    <button
      class="ghost"
      aria-label={if sound.is_on { "Sound is on" } else { "Sound is off" }}
      on.click={sound.toggle()}
    >
      <Icon name={if sound.is_on { icons.volume_2 } else { icons.volume_x }}/>
      <span class="wide-only">"Sound"</span>
    </button>
    <button class="ghost" aria-label="How to play" on.click={on.help()}>
      <Icon name={icons.circle_help}/><span class="wide-only">"How to play"</span>
    </button>
  </header>
}
