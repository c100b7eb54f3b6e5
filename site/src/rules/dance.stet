// A dance in progress: the calls so far, and all that the side has done on hearing them.
import ./beat { Dancer, Step }
import ./calls { Call }
import ./figure { Figure }
import ./green { Spot, is_one_step }

// Other files can only change a Dance by calling a step, so no page can show an impossible one.
pub type Dance {
  pub readonly figure: Figure,
  pub readonly history: List<Call>,
  pub readonly dancers: List<Dancer>,
  pub readonly beats: List<List<Step>>,
}
  claim @beats.size == @history.size and @dancers.size == @figure.start.size
  claim every dancer in @dancers { dancer.lag >= 0 and @figure.green.is_open(dancer.pose.spot) }
  claim every i, one in @dancers {
    every j, other in @dancers { i == j or one.pose.spot != other.pose.spot }
  }

  // Each beat is the one that the rules give, from where the last left off and the calls up to
  // then.
  claim every i, steps in @beats {
    steps == beat.perform(@figure.green, side_after(@figure, @beats, i), @history[..i + 1])
  }
  claim @dancers == side_after(@figure, @beats, @beats.size)

  // Nobody takes more than one step on a beat.
  claim every i, steps in @beats {
    steps.size == @dancers.size and every who, step in steps {
      is_one_step(side_after(@figure, @beats, i)[who].pose, step.after.pose)
    }
  }

  // No dance goes on past the closing formation.
  claim every i in 0..@beats.size { not @figure.is_formed(side_after(@figure, @beats, i)) }

// The dancers as they stood after that many of the beats.
pub spec fn side_after(figure: Figure, beats: [List<Step>], count: Int) -> [Dancer] {
  require 0 <= count <= beats.size

  if count == 0 { figure.start } else { beats[count - 1].map(step => step.after) }
}

pub fn Dance.new(figure: Figure) -> Dance {
  Dance { figure, history: [], dancers: figure.start, beats: [] }
}

// Returns the dance after these calls. Any that come after the closing formation are dropped.
pub fn replay(figure: Figure, history: [Call]) -> Dance {
  claim never panics
  claim terminates
  claim result.figure == figure and result.history.is_prefix_of(history)
  claim result.history == history or result.is_finished()

  // Any dance can be had back from its calls.
  claim every other: Dance {
    if other.figure == figure and other.history == history { result == other }
  }

  var dance = Dance(figure)
  for at, call in history {
    // The prover can do without this, but only by a long search.
    invariant dance.figure == figure
      and dance.history.is_prefix_of(history)
      and (dance.history.size == at or dance.is_finished())

    dance.call(call)
  }

  prove every other: Dance {
    if other.figure == figure and other.history == history { dance == other }
  } by {
    is_all_of(dance, other)
  }

  dance
}

pub fn Dance.is_finished(self) -> Bool {
  claim result == every i, dancer in @dancers { @figure.marks.get(i) == dancer.pose }

  @figure.is_formed(@dancers)
}

// What a dancer will do on the coming beat.
pub type Cue = waits | repeats(call: Call) | follows_caller

// This is what the page displays for a lag. `call` claims that the dancer then does just that.
pub fn Dance.cue(self, lag: Int) -> Cue {
  claim if lag == 0 { result == :follows_caller }
  claim if 1 <= lag <= @history.size { result == :repeats(@history[@history.size - lag]) }
  claim if lag > @history.size { result == :waits }

  if lag == 0 { return :follows_caller }
  :repeats(calls.call_at(@history, lag - 1) else return :waits)
}

// Plays one beat, unless the dance is over.
pub fn Dance.call(edit self, call: Call) {
  claim if old @is_finished() { identical(self, old self) }
  claim if not old @is_finished() {
    @figure == old @figure
      and @history == old @history + [call]
      and @beats == old @beats + [beat.perform(@figure.green, old @dancers, @history)]
      and @dancers == @beats[@beats.size - 1].map(step => step.after)
  }

  // The preview of a call is just what the call then does.
  claim if not old @is_finished() { @beats.last() == (old self).preview(call) }

  claim if not old @is_finished() {
    every i, step in @beats[@beats.size - 1] {
      match (old self).cue((old @dancers)[i].lag) {
        :waits => step.call is none
        :repeats(earlier) => step.call == earlier
        :follows_caller => step.call == call
      }
    }
  }

  if @is_finished() { return }
  steps = @preview(call)
  @history.push(call)
  @dancers = steps.map(step => step.after)
  @beats.push(steps)
}

// Returns the steps that a call would bring, without making it.
pub fn Dance.preview(self, call: Call) -> List<Step> {
  claim never panics
  claim terminates

  // `call` claims that it then plays just these steps.
  claim result.map(step => step.before) == @dancers

  beat.perform(@figure.green, @dancers, @history + [call])
}

// Returns the dance as it stood after that many beats.
pub fn Dance.rewound_to(self, beats: Int) -> Dance {
  require 0 <= beats <= @beats.size

  claim never panics
  claim result.figure == @figure and result.history == @history[..beats]
  claim result.beats == @beats[..beats] and result.dancers == side_after(@figure, @beats, beats)

  rewound = replay(@figure, @history[..beats])

  // The replay goes as this dance did, so it can't reach the formation early.
  prove rewound.history.is_prefix_of(@history)
  proof has_the_same_past(rewound, self, rewound.beats.size)
  prove side_after(@figure, @beats, rewound.beats.size) == rewound.dancers

  rewound
}

// Returns the dance with another call in place of the one at this index, danced afresh.
pub fn Dance.with_call(self, index: Int, call: Call) -> Dance {
  require 0 <= index < @history.size

  claim result.figure == @figure

  // The chosen call is always danced, and no other is altered, moved or added.
  claim index < result.history.size <= @history.size
  claim every i, made in result.history {
    made == if i == index { call } else { @history[i] }
  }

  // Calls are only lost to a finish, so a draft keeps them all.
  claim result.history.size == @history.size or result.is_finished()
  claim if @figure.marks.is_empty() and not @dancers.is_empty() {
    result.history.size == @history.size
  }

  // It's just the dance that those calls give when they're made from the start.
  claim every other: Dance {
    if other.figure == @figure and other.history == result.history { result == other }
  }

  var history = copy @history
  history[index] = call
  changed = replay(@figure, history)

  // Up to the change it goes as this dance did, so it can't reach the formation before then.
  prove index < changed.history.size by {
    if changed.history.size <= index { is_all_of(changed, self) }
  }

  prove every other: Dance {
    if other.figure == @figure and other.history == changed.history { changed == other }
  } by {
    is_all_of(changed, other)
  }

  changed
}

// Returns how many dancers are on their marks, and facing the right way.
pub fn Dance.placed_count(self) -> Int {
  claim result == range_list(0, @figure.marks.size).count(i => @dancers[i].pose == @figure.marks[i])

  var count = 0
  for i, mark in @figure.marks {
    if @dancers[i].pose == mark { count += 1 }
  }

  count
}

// Returns where a dancer stood at the start, and after each beat.
pub fn Dance.route(self, index: Int) -> List<Spot> {
  claim result.size == @beats.size + 1
  claim every i, spot in result { spot == side_after(@figure, @beats, i)[index].pose.spot }

  [@figure.start[index].pose.spot] + @beats.map(steps => steps[index].after.pose.spot)
}

// The page keeps only the calls, and replays them all after each. So the new dance has to have the
// same past as the old, and then the beat that was previewed.
pub proof fn adds_the_previewed_beat(earlier: Dance, call: Call, later: Dance) {
  require later.figure == earlier.figure and later.history == earlier.history + [call]

  claim later.beats == earlier.beats + [earlier.preview(call)]

  has_the_same_past(earlier, later, earlier.beats.size)
}

// A dance can't stop short of another with the same calls, as that would go on past the formation.
proof fn is_all_of(earlier: Dance, later: Dance) {
  require later.figure == earlier.figure and earlier.history.is_prefix_of(later.history)
  require earlier.history == later.history or earlier.is_finished()

  claim earlier == later

  spec count = earlier.beats.size
  has_the_same_past(earlier, later, count)
  prove side_after(later.figure, later.beats, count) == earlier.dancers
}

// The same calls give the same beats, since each beat follows from the one before.
proof fn has_the_same_past(earlier: Dance, later: Dance, count: Int) {
  require later.figure == earlier.figure and earlier.history.is_prefix_of(later.history)
  require 0 <= count <= earlier.beats.size

  claim later.beats[..count] == earlier.beats[..count]

  if count > 0 { has_the_same_past(earlier, later, count - 1) }
}
