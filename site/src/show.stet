// The performance of a finished dance, from its first beat to its last.
import ./game
import ./sound

pub const beat_length = 640ms

// The beat that's on the green, or none while that's the one the player has got to.
var playhead: Int? = none
var has_stepped = false

// The dance as it stands on that beat.
pub live at_playhead = if @playhead is some(beat) {
  game.current.rewound_to(beat)
} else {
  game.current
}

pub live is_moving = if @playhead is none { game.is_moving } else { @has_stepped }
pub live is_playing = play.running

// Plays on from the beat that's shown, or from the top if that's the last.
pub action play(delay: Duration) {
  restart if running

  await sleep(delay)
  if @at_playhead.is_finished() {
    move_to(0)
    await sleep(beat_length * 2)
  }

  while not @at_playhead.is_finished() {
    @playhead = @at_playhead.history.size + 1
    @has_stepped = true
    sound.play_latest_beat(@at_playhead)
    if not @at_playhead.is_finished() { await sleep(beat_length) }
  }
}

pub fn toggle() {
  if @is_playing { play.stop() } else { play(0s) }
}

pub fn pause() { play.stop() }

pub fn seek(beat: Int) {
  play.stop()
  move_to(beat)
}

// This has to be called whenever the dance changes, as the playhead belongs to the old one.
pub fn close() {
  play.stop()
  @playhead = none
}

fn move_to(beat: Int) {
  @playhead = beat
  @has_stepped = false
}
