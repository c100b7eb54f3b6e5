// Tells what happened on the latest beat.
import ./beat { Step }
import ./cast
import ./dance { Dance }
import ./motion { Motion }

pub fn of(dance: Dance) -> Text {
  if dance.is_finished() { return "That’s the closing formation. Handkerchiefs up!" }
  steps = dance.beats.last() else return opening(dance)
  news = [
    tell(steps, step => step.is_clash, "", "clash sticks, and are in time"),
    tell(steps, step => motion.is_stuck(step, steps), "", stuck),
    tell(
      steps,
      step => is_passing_bump(step, steps),
      "bumps, and loses a count",
      "bump, and each lose a count",
    ),
  ].filter_map(sentence => sentence)
  if not news.is_empty() { return news.join(" ") }

  Motion.all
    .filter_map(kind => {
      (one, several) = verbs(kind)
      tell(steps, step => motion.of(step) == kind, one, several)
    })
    .join(" ")
}

fn opening(dance: Dance) -> Str {
  if dance.figure.marks.is_empty() {
    "Wherever your calls leave everyone will be the closing formation."
  } else {
    "Everyone must end on their own mark, facing the way it points."
  }
}

const stuck =
  "bump and lose a count. They’re stuck on that hop until a clash frees one, or you undo"

fn is_passing_bump(step: Step, steps: [Step]) -> Bool {
  step.is_bump and not step.is_clash and not motion.is_stuck(step, steps)
}

table verbs(kind: Motion) -> (Str, Str) {
  :waits         => ("waits", "wait")
  :hops          => ("hops", "hop")
  :hops_back     => ("hops back", "hop back")
  :hops_in_place => ("hops on the spot", "hop on the spot")
  :bumps         => ("bumps", "bump")
  :turns_left    => ("turns left", "turn left")
  :turns_right   => ("turns right", "turn right")
}

// Returns a sentence about the dancers whose steps pass the test, if there are any.
fn tell(steps: [Step], applies: fn(Step) -> Bool, one: Str, several: Str) -> Text? {
  var names = List<Str>()
  for i, step in steps {
    if applies(step) { names.push(cast.member(i).title) }
  }

  last = try names.pop()
  if names.is_empty() { "{last} {one}." } else { "{names.join(", ")} and {last} {several}." }
}
