// What a step looks like to someone watching.
import ./beat { Step }
import ./green { Spot }

pub type Motion = waits | hops | hops_back | hops_in_place | bumps | turns_left | turns_right

pub fn of(step: Step) -> Motion {
  match step.call {
    none => :waits
    some(:left) => :turns_left
    some(:right) => :turns_right
    some(_) if step.is_bump => :bumps
    some(_) if step.after.pose == step.before.pose => :hops_in_place
    some(:hop) => :hops
    some(:back) => :hops_back
  }
}

// Returns the spot that the dancer made for, whether or not they got there.
pub fn target(step: Step) -> Spot {
  match step.call {
    some(:hop) => step.before.pose.ahead()
    some(:back) => step.before.pose.behind()
    else => step.before.pose.spot
  }
}

// The count that a bump costs points a dancer at the same hop again. So two who are in each
// other's way stay there, until a clash with someone else moves one of them on.
pub fn is_stuck(step: Step, steps: [Step]) -> Bool {
  will_retry(step) and steps.any(other => {
    is_swap = target(other) == step.before.pose.spot and target(step) == other.before.pose.spot
    other != step and will_retry(other) and (is_swap or target(other) == target(step))
  })
}

fn will_retry(step: Step) -> Bool { step.is_bump and not step.is_clash }
