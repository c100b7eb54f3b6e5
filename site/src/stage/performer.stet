// A dancer on the green.
import ../panels/call_icon { Arrow }
import ../rules/beat { Dancer, Step }
import ../rules/cast { Member }
import ../rules/dance { Cue }
import ../rules/motion { Motion }
import ./costume { Costume }
import ./ground
import ./layout

// The dancer is always drawn where they are now. If there's a `step`, the style sheet plays the
// way that they got there, so an animation that's cut short can't leave them in the wrong place.
pub view Performer(member: Member, dancer: Dancer, step: Step?, cue: Cue?) {
  from = step?.before.pose.spot else dancer.pose.spot
  to = step.map(it => motion.target(it)) else from

  <g
    class="performer {(step.map(it => motion.of(it)) else Motion.waits).name}"
    class.clashes={step?.is_clash == true}
    data-who={member.name}
    data-stands-on={layout.name(dancer.pose.spot)}
    transform={layout.place(dancer.pose.spot)}
    style.color={member.color}
    style.--dx="{layout.x(to) - layout.x(from)}px"
    style.--dy="{layout.y(to) - layout.y(from)}px"
  >
    <g class="travel">
      <g transform={ground.slant}>
        <g class="spin">
          <path
            class="facing"
            d={ground.pointer}
            transform="rotate({layout.degrees(dancer.pose.facing)}) scale(0.88)"
          />
        </g>
      </g>
      <g transform="translate(0 10)">
        <g class="leap"><Costume member={member} facing={dancer.pose.facing}/></g>
      </g>
      <NameTag member={member} lag={dancer.lag}/>
      if cue is some(next) { <Thought cue={next}/> }
    </g>
  </g>
}

view NameTag(member: Member, lag: Int) {
  label = if lag == 0 { "{member.initial}" } else { "{member.initial} −{lag}" }
  width = 10 + 6 * label.char_count()

  <g class="name-tag" transform="translate(33 -53)">
    <rect x={-width / 2} y="-8" width={width} height="16" rx="8"/>
    <text y="4">{label}</text>
  </g>
}

// A dancer who is behind already knows their next step.
view Thought(cue: Cue) {
  if cue == :follows_caller { return }
  <g class="thought" transform="translate(-33 -48)">
    <circle cx="14" cy="7" r="2.5"/>
    <circle r="12"/>
    if cue is :repeats(call) {
      <g transform="scale(0.85)"><Arrow call={call}/></g>
    } else {
      <path class="waiting" d="M-5.5 0h0M0 0h0M5.5 0h0"/>
    }
  </g>
}
