// The picture of a dance at one beat.
import ../rules/cast
import ../rules/dance { Dance }
import ./ground
import ./layout { spot_depth, spot_width }
import ./performer { Performer }
import ./props
import ./musician { Musician }
import ./village { Daisies, Village }

const margin = 26
const headroom = 150

pub view Stage(dance: Dance) {
  green = dance.figure.green
  (width, depth) = (green.width * spot_width, green.height * spot_depth)

  <svg
    class="stage"
    viewBox="{-margin} {-headroom} {width + 2 * margin} {depth + headroom + margin}"
    role="img"
    aria-label="The village green, {green.width} spots wide and {green.height} deep"
  >
    <g transform="translate({width / 2} 0)"><Village/><Daisies/></g>
    <g transform="translate({width - spot_width} -18) scale(0.9)"><Musician/></g>
    <ground.Lawn green={green}/>
    for i, mark in dance.figure.marks key i { <ground.Mark member={cast.member(i)} pose={mark}/> }

    // The rows are drawn from the back, so that whoever is nearer stands in front.
    for row in 0..green.height { <Row dance={dance} row={row}/> }
  </svg>
}

view Row(dance: Dance, row: Int) {
  for obstacle in dance.figure.green.obstacles if obstacle.spot.y == row key obstacle.spot.x {
    <g class="obstacle" transform={layout.place(obstacle.spot)}>
      <props.Picture prop={obstacle.prop}/>
    </g>
  }
  for i, dancer in dance.dancers if dancer.pose.spot.y == row key i {
    <Performer
      member={cast.member(i)}
      dancer={dancer}
      cue={if dance.is_finished() { none } else { dance.cue(dancer.lag) }}
    />
  }
}
