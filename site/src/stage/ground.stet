// What lies flat on the green: its spots, the formation's marks, and the pointers underfoot.
import ../rules/cast { Member }
import ../rules/green { Facing, Green, Pose, Spot }
import ./layout { spot_depth, spot_width }

// A round with a point at the top, which is turned to show a facing.
pub const pointer = "M0 -47L25 -20A32 32 0 1 1 -25 -20Z"

pub const slant = "scale(1 0.8)"

pub view Lawn(green: Green) {
  <rect
    x="-7"
    y="-7"
    width={green.width * spot_width + 14}
    height={green.height * spot_depth + 14}
    rx="14"
    fill="#a9d374"
    stroke="#f6fbe8"
    stroke-width="3"
  />
  for y in 0..green.height {
    for x in 0..green.width if (x + y) % 2 == 0 {
      <rect
        x={x * spot_width}
        y={y * spot_depth}
        width={spot_width}
        height={spot_depth}
        rx="8"
        fill="#9bca66"
      />
    }
  }
}

// A mark is met by its own dancer facing the right way. Anyone else just covers it.
pub type MarkState = free | covered | met

pub view Mark(member: Member, pose: Pose, state: MarkState) {
  turn = "rotate({layout.degrees(pose.facing)})"

  <g
    class="mark {state.name}"
    data-who={member.name}
    transform={layout.place(pose.spot)}
    style.color={member.color}
  >
    <path class="outline" d={pointer} transform="{slant} {turn} scale(1.08)"/>
    if state == :free { <Label member={member} facing={pose.facing}/> }
  </g>
}

// A mark that someone stands on has its label on a tag at their feet, which is drawn over them.
pub view MarkTag(member: Member, pose: Pose, state: MarkState) {
  <g
    class="mark-tag {state.name}"
    data-who={member.name}
    transform="{layout.place(pose.spot)} translate(28 10) scale(0.92)"
    style.color={member.color}
  >
    <rect x="-23" y="-14" width="48" height="28" rx="8"/>
    <Label member={member} facing={pose.facing}/>
  </g>
}

// Someone's hat can hide the mark's point, so its label has an arrow too.
view Label(member: Member, facing: Facing) {
  <g class="label">
    <text x="-9" y="9">{member.initial}</text>
    <path d="M0 -9L8 1H3V8H-3V1H-8Z" transform="translate(12 0) rotate({layout.degrees(facing)})"/>
  </g>
}

// The way that a dancer has come. Each trail is a little to one side, so that none hides another.
pub view Trail(index: Int, spots: [Spot]) {
  member = cast.member(index)
  offset = 5 * index - 10

  <polyline
    class="trail"
    data-who={member.name}
    points={spots.map(spot => "{layout.x(spot)},{layout.y(spot)}").join(" ")}
    transform="translate({offset} {offset})"
    fill="none"
    stroke={member.color}
    stroke-width="4.5"
    stroke-opacity="0.75"
    stroke-dasharray="0.1 9"
    stroke-linecap="round"
  />
}
