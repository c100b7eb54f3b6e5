// A dancer on the green.
import ../panels/call_icon { Arrow }
import ../rules/beat { Dancer }
import ../rules/cast { Member }
import ../rules/dance { Cue }
import ./costume { Costume }
import ./ground
import ./layout

pub view Performer(member: Member, dancer: Dancer, cue: Cue?) {
  <g
    class="performer"
    data-who={member.name}
    transform={layout.place(dancer.pose.spot)}
    style.color={member.color}
  >
    <path
      class="facing"
      d={ground.pointer}
      transform="{ground.slant} rotate({layout.degrees(dancer.pose.facing)}) scale(0.88)"
    />
    <g transform="translate(0 10)"><Costume member={member} facing={dancer.pose.facing}/></g>
    <NameTag member={member} lag={dancer.lag}/>
    if cue is some(next) { <Thought cue={next}/> }
  </g>
}

view NameTag(member: Member, lag: Int) {
  label = if lag == 0 { "{member.initial}" } else { "{member.initial} −{lag}" }
  width = 10 + 6 * label.char_count()

  <g class="name-tag" transform="translate(32 21)">
    <rect x={-width / 2} y="-8" width={width} height="16" rx="8"/>
    <text y="4">{label}</text>
  </g>
}

// A dancer who is behind already knows their next step.
view Thought(cue: Cue) {
  if cue == :follows_caller { return }
  <g class="thought" transform="translate(-33 -48)">
    <circle cx="14" cy="7" r="2.5"/>
    <circle r="12"/>
    if cue is :repeats(call) {
      <g transform="scale(0.85)"><Arrow call={call}/></g>
    } else {
      <path class="waiting" d="M-5.5 0h0M0 0h0M5.5 0h0"/>
    }
  </g>
}
