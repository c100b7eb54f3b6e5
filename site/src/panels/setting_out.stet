// Setting out a draft's green, by choosing a tool and pressing spots of the picture.
import icons { Icon }
import ../making
import ../rules/cast
import ../rules/dance { Dance }
import ../rules/draft { Draft }
import ../rules/green { Obstacle, Prop, Spot }
import ../rules/setup
import ../stage/props
import ../stage/spots { Spots }
import ../stage/stage { Stage }
import ./remark { Remark }

table Tool | label: Str | advice: Str {
  move     | "Move"     | "Press a dancer, and then the spot to move them to."
  turn     | "Turn"     | "Press a dancer to give them a quarter turn."
  remove   | "Remove"   | "Press a maypole, a barrel or a sheep to take it away."
  maypole  | "Maypole"  | "Press an empty spot to put up a maypole."
  barrel   | "Barrel"   | "Press an empty spot to put a barrel there."
  sheep    | "Sheep"    | "Press an empty spot to put a sheep there."
}

pub view SettingOut(draft: Draft) {
  var tool = Tool.move

  // The dancer who is being moved is whoever stands on the spot that was picked, if anyone does.
  var picked: Spot? = none
  live mover = if @picked is some(spot) { draft.start.dancer_at(spot) } else { none }
  live held = if @mover is none { none } else { @picked }

  fn pick(spot: Spot?) {
    @picked = spot
    making.clear_refusal()
  }

  fn move(from: Spot, to: Spot) {
    if making.set_out(:move(from, to)) { @picked = none }
  }

  fn press(spot: Spot) {
    match @tool {
      :move => if @held is some(from) {
        move(from, spot)
      } else {
        pick(if draft.start.dancer_at(spot) is none { none } else { spot })
      }
      :turn => making.set_out(:turn(spot))
      :remove => making.set_out(:remove(spot))
      :maypole => making.set_out(:add(Obstacle { spot, prop: :maypole }))
      :barrel => making.set_out(:add(Obstacle { spot, prop: :barrel }))
      :sheep => making.set_out(:add(Obstacle { spot, prop: :sheep }))
    }
  }

  <div class="scene" on.keydown.escape={pick(none)}>
    <Stage
      dance={Dance(draft.figure())}
      is_moving={false}
      considered={none}
      has_trails={false}
      has_controls={true}
    >
      <Spots
        start={draft.start}
        held={@held}
        is_placing={@held is not none or @tool is :maypole | :barrel | :sheep}
        on.press={press(value)}
        on.drag={move(value.0, value.1)}
      />
    </Stage>
  </div>
  <div class="desk">
    <div class="tools" role="group" aria-label="Tools">
      for choice in Tool.all {
        <button
          aria-pressed={choice == @tool}
          on.click={
            @tool = choice
            pick(none)
          }
        >
          <ToolIcon tool={choice}/>{choice.label}
        </button>
      }
    </div>
    <Remark
      usual={@mover.map(i => "Press the spot to move {cast.member(i).title} to.") else @tool.advice}
      refusal={making.refusal}
    />
    <div class="counts panel">
      <Count
        label="Width"
        unit="wide"
        most={setup.widest}
        chosen={draft.start.green.width}
        on.choose={making.set_out(:width(value))}
      />
      <Count
        label="Depth"
        unit="deep"
        most={setup.deepest}
        chosen={draft.start.green.height}
        on.choose={making.set_out(:depth(value))}
      />
      <Count
        label="Dancers"
        unit="dancers"
        most={setup.most_dancers}
        chosen={draft.start.poses.size}
        on.choose={making.set_out(:side(value))}
      />
    </div>
    <button class="primary onward" on.click={making.turn_to(:calling)}>"Call the steps"</button>
    <p class="tip for-keys">
      "You can drag a dancer with the mouse. Or Tab to the green, go from spot to spot with the "
      "arrow keys, and press one with Enter."
    </p>
  </div>
}

view ToolIcon(tool: Tool) {
  match tool {
    :move => <Icon name={icons.move}/>
    :turn => <Icon name={icons.rotate_cw}/>
    :remove => <Icon name={icons.eraser}/>
    :maypole => <PropIcon prop={:maypole}/>
    :barrel => <PropIcon prop={:barrel}/>
    :sheep => <PropIcon prop={:sheep}/>
  }
}

view PropIcon(prop: Prop) {
  <svg class="prop" viewBox="-42 -70 84 94" aria-hidden="true"><props.Picture prop={prop}/></svg>
}

view Count(label: Str, unit: Str, most: Int, chosen: Int, on.choose: Int) {
  <span>{label}</span>
  <div class="segmented" role="group" aria-label={label}>
    for count in setup.least..=most {
      <button
        aria-label="{count} {unit}"
        aria-pressed={count == chosen}
        on.click={on.choose(count)}
      >
        "{count}"
      </button>
    }
  </div>
}
