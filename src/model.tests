// A plain model of the whole command, written from README.md. It calls none of the program's code.
import random

// There are five joints, so that members often meet, and sometimes at both ends.
type Corner = Int where 0 <= it < 5
type Offset = Int where 1 <= it < 5
type Small = Int where 1 <= it <= 9
type Amount = Int where -40 <= it <= 40
type Entries = List<[Amount; 3]> where it.size <= 3

// Members come out in the order of their ranks, and one with no rank stays.
pub data Bar {
  from: Corner,
  offset: Offset,
  stiffness: Small,
  strengths: [Small; 3],
  loads: Entries,
  rank: u8?,
}

pub type Bars = List<Bar> where 1 <= it.size <= 8

pub fn random_bars(edit rng: random.Rng) -> List<Bar> {
  List.filled_by(rng.between(2, 8), _ => Bar {
    from: rng.below(5),
    offset: rng.between(1, 4),
    stiffness: rng.between(1, 9),
    strengths: [rng.between(1, 9), rng.between(1, 9), rng.between(1, 9)],
    loads: List.filled_by(rng.below(4), _ => [
      rng.between(-40, 40),
      rng.between(-40, 40),
      rng.between(-40, 40),
    ]),
    rank: if rng.chance(0.7) { u8(rng.below(256)) } else { none },
  })
}

pub const forces = ["axial", "shear", "moment"]

pub fn Bar.ends(self) -> [Int; 2] { [@from, (@from + @offset) % 5] }

// No sum of shares comes within rounding of this, so the model and the code have to agree.
pub fn Bar.capacity(self, force: Int) -> F64 { F64(30 + 15 * @strengths[force]) + 0.00001234 }

pub fn Bar.ratios(self, load: [F64]) -> List<F64> {
  List.filled_by(3, force => load[force] / @capacity(force))
}

pub fn largest(ratios: [F64]) -> F64 { max(ratios[0], max(ratios[1], ratios[2])) }

pub fn order_of(bars: [Bar]) -> List<Int> {
  List
    .filled_by(bars.size, at => Int(at))
    .filter(at => bars[at].rank is not none)
    .sorted_by(at => bars[at].rank else panic("it has a rank"))
}

fn forces_json(amounts: [F64]) -> Text {
  List.filled_by(3, force => "\"{forces[force]}\": {amounts[force]}").join(", ")
}

// Member n is named "mn", and joint n "jn". The members' loads are mixed together.
pub fn plan_json(bars: [Bar]) -> Text {
  joints = List.filled_by(5, at => "\{\"name\": \"j{at}\", \"x\": {at}, \"y\": {at * at % 5}}")
  var members = List<Text>(), loads = List<Text>()
  for at, bar in bars {
    ends = "\"from\": \"j{bar.ends()[0]}\", \"to\": \"j{bar.ends()[1]}\""
    capacity = forces_json(List.filled_by(3, force => bar.capacity(force)))
    strength = "\"stiffness\": {bar.stiffness}, \"capacity\": \{{capacity}}"
    members.push("\{\"name\": \"m{at}\", {ends}, {strength}}")
  }

  for round in 0..3 {
    for at, bar in reverse bars {
      entry = bar.loads.get(round) else continue
      loads.push("\{\"member\": \"m{at}\", {forces_json(entry.map(amount => F64(amount)))}}")
    }
  }

  removals = order_of(bars).map(at => "\"m{at}\"")
  """
    \{"joints": [{joints.join(",")}], "members": [{members.join(",")}],
     "loads": [{loads.join(",")}], "order": [{removals.join(",")}]}
    """
}

pub data Step {
  // As in "1 of 2: remove m0".
  title: Text,
  removed: Int?,
  carried: List<F64>,
  // The part of that load which each neighbor takes.
  fractions: Map<Int, F64>,
  // The forces in each member that is standing.
  loads: Map<Int, List<F64>>,
}

pub data Outcome { shown: List<Step>, refused: Step? }

pub fn Step.overloaded(self, bars: [Bar]) -> List<Int> {
  @loads.keys().filter(at => largest(bars[at].ratios(@loads[at])) > 1)
}

pub fn Step.is_stranded(self) -> Bool { @fractions.is_empty() and @carried.any(force => force > 0) }

fn after_removing(bars: [Bar], before: Step, removed: Int, title: Str) -> Step {
  var loads = copy before.loads, fractions = Map<Int, F64>()
  carried = before.loads[removed]
  loads.retain((at, _) => at != removed)
  near = loads.keys().filter(at => bars[at].ends().any(end => bars[removed].ends().has(end)))
  total = near.sum(at => bars[at].stiffness)
  for at in near {
    fractions[at] = F64(bars[at].stiffness) / F64(total)
    for force in 0..3 { loads[at][force] += carried[force] * fractions[at] }
  }

  Step { title, removed, carried, fractions, loads }
}

pub fn demolition(bars: [Bar]) -> Outcome {
  order = order_of(bars)
  var loads = Map<Int, List<F64>>(), shown = List<Step>()
  for at, bar in bars {
    loads[at] = List.filled_by(3, force => F64(bar.loads.sum(entry => entry[force]).abs()))
  }

  title = "0 of {order.size}: intact frame"
  var step = Step { title, removed: none, carried: [], fractions: Map(), loads }
  while step.overloaded(bars).is_empty() and not step.is_stranded() {
    shown.push(step)
    next = order.get(shown.size - 1) else return Outcome { shown, refused: none }
    step = after_removing(bars, step, next, "{shown.size} of {order.size}: remove m{next}")
  }

  Outcome { shown, refused: step }
}

// Expects `text` to be `value` with this many places. A value that's halfway may round either way.
fn expect_number(text: Str, value: F64, places: Int) {
  expect text == (value - 1e-9).abs().to_fixed(places) or text == (value + 1e-9).to_fixed(places)
}

// A force under 0.001 has three digits, and any other has three places.
pub fn expect_force(text: Str, force: F64) {
  if not (0 < force < 0.001) { return expect_number(text, force, 3) }

  last_place = F64(10).pow(force.log10().floor() - 2)
  expect text.to_float() is some(shown) and (shown - force).abs() <= last_place * 0.500001
}

pub fn expect_percent(text: Str, ratio: F64) {
  expect text.ends_with("%")
  expect_number(text.trim_suffix("%"), ratio * 100, 1)
}

// Expects `name` to be that of the force with the largest ratio.
pub fn expect_worst_force(name: Str, ratios: [F64]) {
  expect forces.find(name) is some(force) and ratios[force] >= largest(ratios) - 1e-12
}
