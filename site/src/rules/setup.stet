// A green that a player sets out, with where the side starts on it.
import ./beat { Dancer }
import ./cast { Member }
import ./figure { Figure }
import ./green { Green, Obstacle, Pose, Prop, Spot }

pub const least = 3
pub const widest = 6
pub const deepest = 5
pub const most_dancers = 6

// One that comes from a link or a save may break any limit, until `fault` has passed it.
pub data Setup { green: Green, poses: List<Pose> }

pub fn of(figure: Figure) -> Setup {
  Setup { green: figure.green, poses: figure.start.map(dancer => dancer.pose) }
}

// The side is the first members of the cast, with their usual lags.
pub fn Setup.dancers(self) -> List<Dancer> {
  List.filled_by(@poses.size, i => Dancer { pose: @poses[i], lag: cast.member(i).lag })
}

pub type Thing = dancer(Member) | prop(Prop)

pub type Fault =
  | wrong_size
  | wrong_count
  | no_room
  | off_green(Thing)
  | shared(first: Thing, second: Thing)

// The limits are spelled out again here, so that a slip in the constants above can't pass.
pub spec fn is_fit(setup: Setup) -> Bool {
  Setup { green, poses } = setup
  3 <= green.width <= 6
    and 3 <= green.height <= 5
    and 3 <= poses.size <= 6
    and every i, one in green.obstacles {
      0 <= one.spot.x < green.width
        and 0 <= one.spot.y < green.height
        and every j in 0..i { green.obstacles[j].spot != one.spot }
    }
    and every i, one in poses {
      green.is_open(one.spot) and every j in 0..i { poses[j].spot != one.spot }
    }
}

pub fn Setup.fault(self) -> Fault? {
  claim (result is none) == is_fit(self)

  if not (least <= @green.width <= widest and least <= @green.height <= deepest) {
    return :wrong_size
  }

  if not (least <= @poses.size <= most_dancers) { return :wrong_count }
  for i, obstacle in @green.obstacles {
    if not @holds(obstacle.spot) { return :off_green(:prop(obstacle.prop)) }
    if @green.obstacles[..i].first_where(other => other.spot == obstacle.spot) is some(other) {
      return :shared(:prop(other.prop), :prop(obstacle.prop))
    }
  }

  for i, pose in @poses {
    dancer = Thing.dancer(cast.member(i))
    if not @holds(pose.spot) { return :off_green(dancer) }
    if @prop_at(pose.spot) is some(prop) { return :shared(dancer, :prop(prop)) }
    if @poses[..i].find_where(other => other.spot == pose.spot) is some(j) {
      return :shared(:dancer(cast.member(j)), dancer)
    }
  }

  none
}

pub fn Setup.holds(self, spot: Spot) -> Bool {
  0 <= spot.x < @green.width and 0 <= spot.y < @green.height
}

pub fn Setup.prop_at(self, spot: Spot) -> Prop? {
  @green.obstacles.first_where(obstacle => obstacle.spot == spot)?.prop
}

pub fn Setup.dancer_at(self, spot: Spot) -> Int? { @poses.find_where(pose => pose.spot == spot) }

// Something that a player does to a green while setting it out.
pub type Edit =
  | width(Int)
  | depth(Int)
  | side(count: Int)
  | move(from: Spot, to: Spot)
  | turn(Spot)
  | add(Obstacle)
  | remove(Spot)

// Returns why the edit was refused, if it was.
pub fn Setup.apply(edit self, wanted: Edit) -> Fault? {
  claim if result is none { is_fit(self) } else { identical(self, old self) }

  var changed = copy self
  match wanted {
    :width(width) => changed.green.width = width
    :depth(depth) => changed.green.height = depth
    :side(count) => {
      if not (least <= count <= most_dancers) { return :wrong_count }
      changed.poses.truncate(count)
      for _ in changed.poses.size..count {
        spot = changed.first_free_spot() else return :no_room
        changed.poses.push(Pose { spot, facing: :south })
      }
    }
    :move(from, to) => if @dancer_at(from) is some(i) { changed.poses[i].spot = to }
    :turn(spot) => if @dancer_at(spot) is some(i) {
      changed.poses[i].facing = @poses[i].facing.right()
    }
    :add(obstacle) => changed.green.obstacles.push(obstacle)
    :remove(spot) => changed.green.obstacles.retain(obstacle => obstacle.spot != spot)
  }

  if changed.fault() is some(fault) { return fault }
  self = changed
  none
}

fn Setup.first_free_spot(self) -> Spot? {
  for y in 0..@green.height {
    for x in 0..@green.width {
      spot = Spot { x, y }
      if @green.is_open(spot) and @dancer_at(spot) is none { return spot }
    }
  }

  none
}

pub fn Fault.sentence(self) -> Text {
  match self {
    :wrong_size => "A green is {least} to {widest} spots wide, and {least} to {deepest} deep."
    :wrong_count => "A side has {least} to {most_dancers} dancers."
    :no_room => "There’s no free spot for another dancer."
    :off_green(thing) => "That would leave {thing.name()} off the green."
    :shared(first, second) => "That would put {first.name()} and {second.name()} on one spot."
  }
}

fn Thing.name(self) -> Text {
  match self {
    :dancer(member) => member.title
    :prop(prop) => "a {prop.name}"
  }
}
