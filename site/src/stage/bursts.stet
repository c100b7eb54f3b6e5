// The flashes that point out a bump or a clash of sticks, and the petals at the end.
import ../rules/beat { Step }
import ../rules/green { Spot }
import ../rules/motion
import ./layout

const star = "M0 -15l5 8l12 -7l0 9l15 0l-9 6l8 8l-14 -1l-1 9l-11 -7l-7 8l-4 -9l-13 6l2 -9l-14 -1l10 -6l-9 -7l14 0l0 -8l11 5z"

pub view Bursts(steps: [Step]) {
  for i, step in steps key i {
    pose = step.after.pose

    // A clash is drawn once for each pair, between the two of them.
    if step.is_clash and pose.facing is :east | :south {
      <Burst word="Clack!" fill="#ffd95a" from={pose.spot} toward={pose.ahead()}/>
    } else if step.is_bump and not step.is_clash {
      <Burst word="Oof!" fill="#fffdf6" from={pose.spot} toward={motion.target(step)}/>
    }
  }
}

view Burst(word: Str, fill: Literal, from: Spot, toward: Spot) {
  x = (layout.x(from) + layout.x(toward)) / 2
  y = (layout.y(from) + layout.y(toward)) / 2

  <g transform="translate({x} {y - 26})">
    <g class="burst">
      <path d={star} fill={fill} stroke="#2d2620" stroke-width="1.2" stroke-linejoin="round"/>
      <text y="5" text-anchor="middle" font-size="11" font-weight="700" fill="#2d2620">{word}</text>
    </g>
  </g>
}

const petal_colors: List<Literal> = ["#ffffff", "#ff8fa3", "#ffd95a", "#e2483d", "#8ec5ff"]

pub view Petals(middle: Int) {
  for i in 0..60 {
    <g transform="translate({middle - 380 + i * 277 % 760} {-170 + i * i * 89 % 211})">
      <ellipse
        class="petal"
        rx="6"
        ry="3.2"
        opacity="0"
        fill={petal_colors[i % petal_colors.size]}
        style.animation-delay="{200 + i * 37 % 500}ms"
      />
    </g>
  }
}
