// A dancer on the green.
import ../rules/beat { Dancer }
import ../rules/cast { Member }
import ./costume { Costume }
import ./ground
import ./layout

pub view Performer(member: Member, dancer: Dancer) {
  <g class="performer" data-who={member.name} transform={layout.place(dancer.pose.spot)}>
    <path
      class="facing"
      d={ground.pointer}
      transform="{ground.slant} rotate({layout.degrees(dancer.pose.facing)}) scale(0.88)"
      fill={member.color}
      fill-opacity="0.55"
      stroke={member.color}
      stroke-width="2.5"
      stroke-linejoin="round"
    />
    <g transform="translate(0 10)"><Costume member={member} facing={dancer.pose.facing}/></g>
  </g>
}
