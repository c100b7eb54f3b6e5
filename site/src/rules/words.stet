// What the page says about a dance.
import ./cast
import ./dance { Cue }
import ./green { Pose, Spot }
import ./setup { Setup }

pub fn lag(count: Int) -> Text {
  if count == 0 { "in time" } else { "{count} behind" }
}

pub fn calls(count: Int) -> Text {
  if count == 1 { "1 call" } else { "{count} calls" }
}

pub fn cue(next: Cue) -> Text {
  match next {
    :waits => "Waits"
    :repeats(call) => call.label
    :follows_caller => "Your next call"
  }
}

// This stands in for the picture, for someone who can't see it.
pub fn whereabouts(at: Pose, mark: Pose?) -> Text {
  "Stands at {pose(at)}." + (mark.map(it => " The mark is at {pose(it)}.") else "")
}

fn pose(at: Pose) -> Text {
  "column {at.spot.x + 1}, row {at.spot.y + 1}, facing {at.facing.name}"
}

// What's on a spot of a green that's being set out, for someone who can't see it.
pub fn contents(start: Setup, spot: Spot) -> Text {
  thing = if start.dancer_at(spot) is some(i) {
    "{cast.member(i).title}, facing {start.poses[i].facing.name}"
  } else {
    start.prop_at(spot)?.name else "empty"
  }

  "Column {spot.x + 1}, row {spot.y + 1}: {thing}"
}

pub fn against_friend(own: Int, friends: Int) -> Text {
  comparison = if own < friends {
    "fewer than"
  } else if own > friends {
    "more than"
  } else {
    "as many as"
  }

  "Your {calls(own)} {if own == 1 { "is" } else { "are" }} {comparison} your friend’s {friends}."
}
