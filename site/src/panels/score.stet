// The dance written out, with a line for each dancer and a column for each beat. Each call has a
// tint of its own, so its echo shows as a diagonal.
import ../rules/beat { Step }
import ../rules/cast
import ../rules/dance { Dance }
import ./call_icon { Arrow }

const cell = 26
const gutter = 24
const ruler = 15

// This leaves room for the playhead's outline round the first beat and the last.
const rim = 2

// The score scrolls to show this many beats before the playhead, which fits the narrowest phone.
const lead_in = 4

pub view Score(dance: Dance, playhead: Int) {
  task follow_playhead {
    restart on playhead

    Window.scroll("score-beats", max(playhead - 1 - lead_in, 0) * cell, 0)
  }

  (width, height) = (dance.beats.size * cell + 2 * rim, ruler + dance.dancers.size * cell + 2)

  <div class="score">
    <svg width={gutter} height={height} aria-hidden="true">
      for row in 0..dance.dancers.size {
        <g transform="translate(11 {middle_of_row(row)})">
          <circle r="10" fill={cast.member(row).color}/>
          <text class="initial" y="4">{cast.member(row).initial}</text>
        </g>
      }
    </svg>
    <div id="score-beats" class="beats" tabindex="0">
      <svg width={width} height={height} role="img" aria-label="Each dancer’s step on each beat">
        for i, steps in dance.beats key i {
          <g data-beat={i + 1} transform="translate({rim + i * cell + cell / 2} 0)">
            <text class="count" y="10">"{i + 1}"</text>
            for row, step in steps key row { <Note step={step} row={row}/> }
            if i + 1 == playhead {
              <rect
                class="playhead"
                x={-cell / 2}
                y={ruler}
                width={cell}
                height={steps.size * cell}
                rx="6"
              />
            }
          </g>
        }
      </svg>
    </div>
  </div>
  <p class="legend">
    if dance.beats.any(steps => steps.any(step => step.is_bump)) {
      <span class="bump">"bump"</span>
    }
    if dance.beats.any(steps => steps.any(step => step.is_clash)) {
      <span class="clash">"clash"</span>
    }
  </p>
}

fn middle_of_row(row: Int) -> Int { ruler + row * cell + cell / 2 }

view Note(step: Step, row: Int) {
  <g data-who={cast.member(row).name} transform="translate(0 {middle_of_row(row)})">
    if step.call is some(call) {
      <rect class="tint-{call.name}" x="-11.5" y="-11.5" width="23" height="23" rx="5"/>
      <g class="arrow" transform="scale(0.7)"><Arrow call={call}/></g>
    } else {
      <circle class="rest" r="1.8"/>
    }
    if step.is_bump { <rect class="bump" x="-12" y="-12" width="7" height="7"/> }
    if step.is_clash { <circle class="clash" cx="8" cy="-8" r="4"/> }
  </g>
}
