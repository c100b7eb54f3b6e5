// The picture of a dance at one beat.
import ../rules/beat { Step }
import ../rules/calls { Call }
import ../rules/cast
import ../rules/dance { Dance }
import ./bursts { Bursts, Petals }
import ./crowd { Crowd }
import ./ground
import ./layout { spot_depth, spot_width }
import ./musician { Musician }
import ./performer { Performer }
import ./preview { Preview }
import ./props
import ./village { Daisies, Village }

const margin = 26
const headroom = 150

// `is_moving` says that the latest beat has just been played, and wasn't reached by going back.
// Any `children` are controls, which go over the picture.
pub view Stage(
  dance: Dance,
  is_moving: Bool,
  considered: Call?,
  has_trails: Bool,
  has_controls: Bool = false,
  children: view(),
) {
  green = dance.figure.green
  (width, depth) = (green.width * spot_width, green.height * spot_depth)
  steps: List<Step> = if is_moving { dance.beats.last() else [] } else { [] }

  <svg
    class="stage"
    class.finished={dance.is_finished()}
    viewBox="{-margin} {-headroom} {width + 2 * margin} {depth + headroom + margin}"
    role={if has_controls { "group" } else { "img" }}
    aria-label="The village green, {green.width} spots wide and {green.height} deep"
  >
    <g transform="translate({width / 2} 0)"><Village/><Daisies/></g>
    <Crowd green_width={width}/>
    <ground.Lawn green={green}/>
    <Marks dance={dance}/>
    if has_trails {
      for i in 0..dance.dancers.size { <ground.Trail index={i} spots={dance.route(i)}/> }
    }

    // A new key for each beat starts the animations afresh.
    <g key={dance.history.size} class.moving={is_moving}>
      <g transform="translate({width - spot_width} -18) scale(0.9)"><Musician/></g>

      // The rows are drawn from the back, so that whoever is nearer stands in front.
      for row in 0..green.height { <Row dance={dance} steps={steps} row={row}/> }
      <MarkTags dance={dance}/>
      if considered is some(call) and not dance.is_finished() {
        <Preview steps={dance.preview(call)}/>
      }
      <Bursts steps={steps}/>
      if is_moving and dance.is_finished() { <Petals middle={width / 2}/> }
    </g>
    children()
  </svg>
}

view Marks(dance: Dance) {
  for i, mark in dance.figure.marks key i {
    <ground.Mark member={cast.member(i)} pose={mark} state={mark_state(dance, i)}/>
  }
}

view MarkTags(dance: Dance) {
  for i, mark in dance.figure.marks if mark_state(dance, i) != :free key i {
    <ground.MarkTag member={cast.member(i)} pose={mark} state={mark_state(dance, i)}/>
  }
}

fn mark_state(dance: Dance, index: Int) -> ground.MarkState {
  mark = dance.figure.marks[index]
  if dance.dancers[index].pose == mark { return :met }
  if dance.dancers.any(dancer => dancer.pose.spot == mark.spot) { :covered } else { :free }
}

view Row(dance: Dance, steps: [Step], row: Int) {
  for obstacle in dance.figure.green.obstacles if obstacle.spot.y == row key obstacle.spot.x {
    <g
      class="obstacle"
      data-stands-on={layout.name(obstacle.spot)}
      transform={layout.place(obstacle.spot)}
    >
      <props.Picture prop={obstacle.prop}/>
    </g>
  }
  for i, dancer in dance.dancers if dancer.pose.spot.y == row key i {
    <Performer
      member={cast.member(i)}
      dancer={dancer}
      step={steps.get(i)}
      cue={if dance.is_finished() { none } else { dance.cue(dancer.lag) }}
    />
  }
}
