// Arrows that show what a call would do to everyone, before it's made.
import ../rules/beat { Step }
import ../rules/cast
import ../rules/motion { Motion }
import ./ground
import ./layout

// Each shape is drawn for a dancer who faces up the picture.
table shape(kind: Motion) -> Str {
  :waits         => ""
  :hops          => "M0 -52V-100M-11 -88L0 -101L11 -88"
  :hops_back     => "M0 42V100M-11 88L0 101L11 88"
  :hops_in_place => "M-16 -52H16"
  :bumps         => "M-9 -66L9 -46M9 -66L-9 -46"
  :turns_left    => "M-14 -44Q-44 -38 -47 -4M-56 -16L-47 -2L-36 -14"
  :turns_right   => "M14 -44Q44 -38 47 -4M56 -16L47 -2L36 -14"
}

pub view Preview(steps: [Step]) {
  for i, step in steps key i {
    kind = motion.of(step)
    is_backward = step.call == :back and kind != :hops_back
    angle = layout.degrees(step.before.pose.facing) + (if is_backward { 180 } else { 0 })
    <g
      class="preview"
      data-motion={kind.name}
      transform="{layout.place(step.before.pose.spot)} {ground.slant} rotate({angle})"
      fill="none"
      stroke-linecap="round"
      stroke-linejoin="round"
    >
      <path d={shape(kind)} stroke="#fffdf6" stroke-width="9"/>
      <path d={shape(kind)} stroke={cast.member(i).color} stroke-width="4.5"/>
    </g>
  }
}
