// A dance in progress: the calls so far, and all that the side has done on hearing them.
import ./beat { Dancer, Step }
import ./calls { Call }
import ./figure { Figure }
import ./green { Spot }

// Other files can only change a Dance by calling a step, so no page can show an impossible one.
pub type Dance {
  pub readonly figure: Figure,
  pub readonly history: List<Call>,
  pub readonly dancers: List<Dancer>,
  pub readonly beats: List<List<Step>>,
}
  claim @beats.size == @history.size and @dancers.size == @figure.marks.size
  claim every dancer in @dancers { dancer.lag >= 0 and @figure.green.is_open(dancer.pose.spot) }
  claim every i, one in @dancers {
    every j, other in @dancers { i == j or one.pose.spot != other.pose.spot }
  }

pub fn Dance.new(figure: Figure) -> Dance {
  Dance { figure, history: [], dancers: figure.start, beats: [] }
}

// Returns the dance after these calls. Any that come after the closing formation are dropped.
pub fn replay(figure: Figure, history: [Call]) -> Dance {
  var dance = Dance(figure)
  for call in history { dance.call(call) }
  dance
}

pub fn Dance.is_finished(self) -> Bool {
  claim result == every i, dancer in @dancers { dancer.pose == @figure.marks[i] }

  @figure.is_formed(@dancers)
}

// What a dancer will do on the coming beat.
pub type Cue = waits | repeats(call: Call) | follows_caller

// This is what the page displays for a lag. `call` claims that the dancer then does just that.
pub fn Dance.cue(self, lag: Int) -> Cue {
  if lag == 0 { return :follows_caller }
  :repeats(calls.call_at(@history, lag - 1) else return :waits)
}

// Plays one beat, unless the dance is over.
pub fn Dance.call(edit self, call: Call) {
  claim if old @is_finished() { identical(self, old self) }
  claim if not old @is_finished() {
    @figure == old @figure
      and @history == old @history + [call]
      and @beats == old @beats + [beat.perform(@figure.green, old @dancers, @history)]
      and @dancers == @beats[@beats.size - 1].map(step => step.after)
  }

  claim if not old @is_finished() {
    every i, step in @beats[@beats.size - 1] {
      match (old self).cue((old @dancers)[i].lag) {
        :waits => step.call is none
        :repeats(earlier) => step.call == earlier
        :follows_caller => step.call == call
      }
    }
  }

  if @is_finished() { return }
  steps = @preview(call)
  @history.push(call)
  @dancers = steps.map(step => step.after)
  @beats.push(steps)
}

// Returns the steps that a call would bring, without making it.
pub fn Dance.preview(self, call: Call) -> List<Step> {
  beat.perform(@figure.green, @dancers, @history + [call])
}

// Returns the dance as it stood after that many beats.
pub fn Dance.rewound_to(self, beats: Int) -> Dance { replay(@figure, @history[..beats]) }

// Returns how many dancers are on their marks, and facing the right way.
pub fn Dance.placed_count(self) -> Int {
  var count = 0
  for i, dancer in @dancers {
    if dancer.pose == @figure.marks[i] { count += 1 }
  }

  count
}

// Returns where a dancer stood at the start, and after each beat.
pub fn Dance.route(self, index: Int) -> List<Spot> {
  [@figure.start[index].pose.spot] + @beats.map(steps => steps[index].after.pose.spot)
}
