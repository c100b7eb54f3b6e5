// A dancer in full kit, drawn with their feet at the origin.
import ../rules/cast { Member }
import ../rules/green { Facing }

const ink = "#2d2620"

table skin(member: Member) -> Literal {
  :ada => "#f6cfae"
  :ben => "#a9704a"
  :col => "#f0bfa0"
  :dot => "#8a5636"
  :eli => "#e3b083"
  :fay => "#fadbc4"
}

table hair(member: Member) -> Literal {
  :ada         => "#b5481f"
  :ben or :dot => "#251a14"
  :col         => "#dcdad3"
  :eli         => "#5a3a22"
  :fay         => "#d9a83c"
}

pub view Costume(member: Member, facing: Facing) {
  live is_sideways = facing is :east | :west

  <g
    data-facing={facing.name}
    transform={if facing == :west { "scale(-1 1)" }}
    stroke={ink}
    stroke-width="1.2"
    stroke-linejoin="round"
    stroke-linecap="round"
  >
    for side in [-1, 1] {
      <g transform="translate({side * (if @is_sideways { 4 } else { 6 })} -21)">
        <Leg color={member.color} is_leading={side == 1} toe={if @is_sideways { 3 } else { side }}/>
      </g>
    }
    <g transform="translate({if @is_sideways { -5 } else { -10 }} -40)">
      <HankyArm skin={skin(member)}/>
    </g>
    <Waistcoat color={member.color} half_width={if @is_sideways { 8 } else { 11 }}/>
    <g transform="translate({if @is_sideways { 3 } else { 10 }} -40)">
      <StickArm skin={skin(member)}/>
    </g>
    <g transform="translate(0 -53)">
      <Head member={member} facing={facing}/>
      <Hat color={member.color} shows_ribbons={facing == :north}/>
    </g>
  </g>
}

view Leg(color: Literal, is_leading: Bool, toe: Int) {
  <g class="leg" class.leading={is_leading}>
    <path d="M-4.5 -2h9l-1 21h-7z" fill="#fffdf6"/>
    <rect x="-4.5" y="7" width="9" height="8" rx="1.5" fill={color}/>
    <path d="M-2 9.5h0m4 0h0m-2 3.3h0" stroke="#ffd95a" stroke-width="2.8"/>
    <ellipse cx={toe} cy="20" rx="5.5" ry="2.8" fill={ink}/>
  </g>
}

view Waistcoat(color: Literal, half_width: Int) {
  w = half_width

  <rect x={-w} y="-44" width={2 * w} height="25" rx="6" fill={color}/>
  <path d="M{3 - w} -41L{w - 3} -23M{w - 3} -41L{3 - w} -23" stroke="#fffdf6" stroke-width="2.6"/>
  <circle cy="-32" r="3" fill="#ffd95a" stroke-width="0.8"/>
}

view HankyArm(skin: Literal) {
  <g class="hanky-arm">
    <path class="hanky" d="M-9 13q-12 -1 -13 9q6 -1 7 8q9 -5 6 -17z" fill="#ffffff"/>
    <path d="M0 0L-8 12" stroke-width="7.4"/>
    <path d="M0 0L-8 12" stroke="#fffdf6" stroke-width="5"/>
    <circle cx="-9" cy="13" r="3" fill={skin}/>
  </g>
}

view StickArm(skin: Literal) {
  <g class="stick-arm">
    <path d="M0 0L10 10" stroke-width="7.4"/>
    <path d="M0 0L10 10" stroke="#fffdf6" stroke-width="5"/>
    <path d="M9 18L19 -16" stroke-width="5"/>
    <path d="M9 18L19 -16" stroke="#d7a765" stroke-width="2.8"/>
    <circle cx="11" cy="11" r="3" fill={skin}/>
  </g>
}

view Head(member: Member, facing: Facing) {
  if member is :ada | :dot | :fay {
    <path
      d="M-11 -5q-6 12 -2 17h{if facing is :east | :west { 12 } else { 26 }}q4 -5 -2 -17z"
      fill={hair(member)}
    />
  }
  <circle r="11.5" fill={if facing == :north { hair(member) } else { skin(member) }}/>
  match facing {
    :north => {}
    :south => {
      if member == :col {
        <path d="M-11 2q2 17 11 18q9 -1 11 -18q-11 5 -22 0z" fill={hair(member)}/>
      }
      <path d="M-4.3 0h0M4.3 0h0" stroke-width="3"/>
      <path d="M-3.5 5.5q3.5 3.5 7 0" fill="none"/>
      <path d="M-7.5 3.5h0M7.5 3.5h0" stroke="#e8604c" stroke-opacity="0.4" stroke-width="4.5"/>
    }
    :east | :west => {
      <path d="M-1 -11a11.5 11.5 0 0 0 -7 19q6 -6 7 -19z" fill={hair(member)}/>
      if member == :col {
        <path d="M-3 3q4 16 14 16q3 -8 0 -15q-7 2 -14 -1z" fill={hair(member)}/>
      }
      <path d="M10.5 -1.5q7 3.5 0 5.5" fill={skin(member)}/>
      <path d="M5.5 -0.5h0" stroke-width="3"/>
      <path d="M4 6q2 2 5 1.5" fill="none"/>
    }
  }
}

view Hat(color: Literal, shows_ribbons: Bool) {
  <ellipse cy="-7.5" rx="17" ry="4.5" fill="#f0d283"/>
  <path d="M-10 -9v-7q10 -6 20 0v7q-10 3 -20 0z" fill="#f0d283"/>
  <path d="M-10 -9v-4q10 3 20 0v4q-10 3 -20 0z" fill={color}/>
  if shows_ribbons {
    <path d="M-1 -9q-5 8 -3 17M1 -9q5 8 3 15" fill="none" stroke={color} stroke-width="3"/>
  }
  <g stroke-width="0.7">
    <circle cx="-8" cy="-14" r="3.2" fill="#ffffff"/>
    <circle cx="-2.5" cy="-16" r="3" fill="#ff8fa3"/>
    <circle cx="7" cy="-14.5" r="2.8" fill="#ffd95a"/>
  </g>
}
