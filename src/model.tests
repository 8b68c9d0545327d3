// A plain model of the whole command, written from README.md. It calls none of the program's code.
import random
import ./builder { Sample }

// There are five joints, so that members often meet, and sometimes at both ends.
pub type Corner = Int where 0 <= it < 5
type Offset = Int where 1 <= it < 5
type Small = Int where 1 <= it <= 9
type Amount = Int where -40 <= it <= 40
type Entries = List<[Amount; 3]> where it.size <= 3

// Members come out in the order of their ranks, and one with no rank stays.
pub data Bar {
  from: Corner,
  offset: Offset,
  stiffness: Small,
  strengths: [Small; 3],
  loads: Entries,
  rank: u8?,
  prop: Prop? = none,
  // It comes out in a list, which it shares with the step before if that's a removal too.
  is_listed: Bool = false,
}

// A prop goes in at its own rank, if it has one, and never comes out before that.
pub data Prop { rank: u8? }

pub type Bars = List<Bar> where 1 <= it.size <= 8

// The members come before the props.
pub data Frame { bars: List<Bar>, supports: List<Int> }

// Makes a frame that is accepted unless it has a flat prop, by leaving out unused supports and the
// loads on props. The first bar is a member, and so are all the rest if there are no supports.
pub fn Frame.of(drafts: [Bar], on_ground: [Int]) -> Frame {
  supports = on_ground.filter(joint => drafts.any(bar => bar.ends().has(joint)))
  var members = List<Bar>(), props = List<Bar>()
  for at, bar in drafts {
    if bar.prop is none or at == 0 or supports.is_empty() {
      members.push(Bar { ..bar, prop: none })
    } else {
      props.push(Bar { ..bar, loads: [] })
    }
  }

  Frame { bars: members + props, supports: Set.of(supports).keys() }
}

pub fn Frame.is_flat_prop(self, bar: Bar) -> Bool {
  bar.prop is not none and bar.ends().all(end => @supports.has(end))
}

// The same frame, with a member in place of each flat prop.
pub fn Frame.accepted(self) -> Frame {
  Frame.of(
    @bars.map(bar => Bar { ..bar, prop: if @is_flat_prop(bar) { none } else { bar.prop } }),
    @supports,
  )
}

pub fn random_propped_frame(edit rng: random.Rng) -> Frame {
  var bars = random_bars(edit rng)
  prop_chance = rng.float()  // A frame that is mostly props has ends that nothing reaches.
  for edit bar in bars {
    if rng.chance(prop_chance) {
      bar.prop = Prop { rank: if rng.chance(0.85) { u8(rng.below(256)) } else { none } }
    }
  }

  Frame.of(bars, List.filled_by(rng.between(1, 3), _ => rng.below(5)))
}

// Some of these have supports and props, and some don't.
pub fn random_listed_frame(edit rng: random.Rng) -> Frame {
  var frame = random_propped_frame(edit rng)
  if rng.chance(0.4) { frame = Frame.of(frame.bars, []) }
  for edit bar in frame.bars { bar.is_listed = rng.chance(0.6) }
  frame
}

pub fn random_bars(edit rng: random.Rng) -> List<Bar> {
  List.filled_by(rng.between(2, 8), _ => Bar {
    from: rng.below(5),
    offset: rng.between(1, 4),
    stiffness: rng.between(1, 9),
    strengths: [rng.between(1, 9), rng.between(1, 9), rng.between(1, 9)],
    loads: List.filled_by(rng.below(4), _ => [
      rng.between(-40, 40),
      rng.between(-40, 40),
      rng.between(-40, 40),
    ]),
    rank: if rng.chance(0.7) { u8(rng.below(256)) } else { none },
  })
}

pub const forces = ["axial", "shear", "moment"]

pub fn Bar.ends(self) -> [Int; 2] { [@from, (@from + @offset) % 5] }

// No sum of shares comes within rounding of this, so the model and the code have to agree.
pub fn Bar.capacity(self, force: Int) -> F64 { F64(30 + 15 * @strengths[force]) + 0.00001234 }

pub fn Bar.ratios(self, load: [F64]) -> List<F64> {
  List.filled_by(3, force => load[force] / @capacity(force))
}

pub fn largest(ratios: [F64]) -> F64 { max(ratios[0], max(ratios[1], ratios[2])) }

type Move = remove(List<Int>) | install(Int)

fn order_of(bars: [Bar]) -> List<Move> {
  var ranked = List<(u8, Move)>()
  for at, bar in bars {
    var earliest = u8(0)
    if bar.prop is some(prop) {
      earliest = prop.rank else continue
      ranked.push((earliest, :install(at)))
    }

    if bar.rank is some(rank) { ranked.push((max(rank, earliest), :remove([at]))) }
  }

  var order = List<Move>()
  for (_, move) in ranked.sorted_by(((rank, _)) => rank) {
    if move is :remove([at]) and bars[at].is_listed and order.last() is some(:remove(others)) {
      order[order.size - 1] = :remove(others + [at])
    } else {
      order.push(move)
    }
  }

  order
}

// Member n is named "mn", and joint n "jn". The members' loads are mixed together.
pub fn Frame.sample(self) -> Sample {
  bars = @bars
  var sample = Sample {}
  for at in 0..5 {
    sample = sample.with_joint("j{at}", F64(at), F64(at * at % 5))
  }

  for at, bar in bars {
    (name, from, to) = ("m{at}", "j{bar.ends()[0]}", "j{bar.ends()[1]}")
    sample = if bar.prop is none {
      sample.with_member(name, from, to, F64(bar.stiffness))
    } else {
      sample.with_prop(name, from, to, F64(bar.stiffness))
    }

    sample = sample.with_capacity(name, bar.capacity(0), bar.capacity(1), bar.capacity(2))
  }

  for round in 0..3 {
    for at, bar in reverse bars {
      entry = bar.loads.get(round) else continue
      sample = sample.with_load("m{at}", F64(entry[0]), F64(entry[1]), F64(entry[2]))
    }
  }

  if not @supports.is_empty() { sample.supports = @supports.map(joint => "j{joint}") }

  order = order_of(bars).map(move => match move {
    :remove([at]) if not bars[at].is_listed => "\"m{at}\""
    :remove(listed) => "[{listed.map(at => "\"m{at}\"").join(",")}]"
    :install(at) => "\{\"install\": \"m{at}\"}"
  })

  sample.with_order(order.join(","))
}

pub fn names_of(members: [Int]) -> Text { members.map(at => "m{at}").join(", ") }

// Where one removed member's load goes.
pub data Removal {
  member: Int,
  carried: List<F64>,
  // The part of that load which each neighbor takes.
  fractions: Map<Int, F64>,
  is_grounded: Bool,
}

pub data Step {
  // As in "1 of 2: remove m0".
  title: Text,
  removals: List<Removal> = [],
  installed: Int? = none,
  // The forces in each member that is standing.
  loads: Map<Int, List<F64>>,
  // The props that haven't been installed.
  waiting: List<Int>,
  // The ends of the installed prop that have nothing to bear on.
  in_the_air: List<Int> = [],
}

pub data Outcome { shown: List<Step>, refused: Step? }

pub fn Step.standing(self) -> List<Int> { @loads.keys().sorted() }

// The members, and the props that have been installed.
pub fn Step.listed(self, bars: [Bar]) -> List<Int> {
  List.filled_by(bars.size, at => Int(at)).filter(at => not @waiting.has(at))
}

pub fn Step.overloaded(self, bars: [Bar]) -> List<Int> {
  @standing().filter(at => largest(bars[at].ratios(@loads[at])) > 1)
}

pub fn Step.removed(self) -> List<Int> { @removals.map(removal => removal.member) }

pub fn Step.stranded(self) -> List<Removal> {
  @removals.filter(removal => {
    removal.fractions.is_empty()
      and not removal.is_grounded
      and removal.carried.any(force => force > 0)
  })
}

pub fn Step.is_stranded(self) -> Bool { not @stranded().is_empty() }

fn Bar.meets(self, other: Bar) -> Bool { @ends().any(end => other.ends().has(end)) }

pub fn Step.unheld(self, frame: Frame) -> List<Int> {
  if frame.supports.is_empty() { return [] }

  bars = frame.bars
  var held = @standing().filter(at => bars[at].ends().any(end => frame.supports.has(end)))
  for _ in bars {
    held = @standing().filter(at => held.any(other => bars[at].meets(bars[other])))
  }

  @standing().filter(at => not held.has(at))
}

fn Step.is_safe(self, frame: Frame) -> Bool {
  @overloaded(frame.bars).is_empty()
    and not @is_stranded()
    and @unheld(frame).is_empty()
    and @in_the_air.is_empty()
}

fn after_removing(frame: Frame, before: Step, listed: [Int], title: Str) -> Step {
  bars = frame.bars
  var loads = copy before.loads, removals = List<Removal>()
  loads.retain((at, _) => not listed.has(at))
  for member in listed {
    var fractions = Map<Int, F64>()
    carried = before.loads[member]
    near = loads.keys().sorted().filter(at => bars[at].meets(bars[member]))
    total = near.sum(at => bars[at].stiffness)
    for at in near {
      fractions[at] = F64(bars[at].stiffness) / F64(total)
      for force in 0..3 { loads[at][force] += carried[force] * fractions[at] }
    }

    is_grounded = near.is_empty() and bars[member].ends().any(end => frame.supports.has(end))
    removals.push(Removal { member, carried, fractions, is_grounded })
  }

  Step { title, removals, loads, waiting: before.waiting }
}

fn after_installing(frame: Frame, before: Step, installed: Int, title: Str) -> Step {
  var loads = copy before.loads
  loads[installed] = [0, 0, 0]
  in_the_air = frame.bars[installed].ends().filter(end => {
    not frame.supports.has(end) and not before.standing().any(at => frame.bars[at].ends().has(end))
  })

  Step {
    title,
    installed,
    loads,
    waiting: before.waiting.filter(at => at != installed),
    in_the_air,
  }
}

pub fn demolition(frame: Frame) -> Outcome {
  order = order_of(frame.bars)
  var loads = Map<Int, List<F64>>(), waiting = List<Int>(), shown = List<Step>()
  for at, bar in frame.bars {
    if bar.prop is none {
      loads[at] = List.filled_by(3, force => F64(bar.loads.sum(entry => entry[force]).abs()))
    } else {
      waiting.push(at)
    }
  }

  var step = Step { title: "0 of {order.size}: intact frame", loads, waiting }
  while step.is_safe(frame) {
    shown.push(step)
    next = order.get(shown.size - 1) else return Outcome { shown, refused: none }
    number = "{shown.size} of {order.size}"
    step = match next {
      :remove(listed) => after_removing(frame, step, listed, "{number}: remove {names_of(listed)}")
      :install(at) => after_installing(frame, step, at, "{number}: install m{at}")
    }
  }

  Outcome { shown, refused: step }
}

// Expects `text` to be `value` with this many places. A value that's halfway may round either way.
fn expect_number(text: Str, value: F64, places: Int) {
  expect text == (value - 1e-9).abs().to_fixed(places) or text == (value + 1e-9).to_fixed(places)
}

// A force under 0.001 has three digits, and any other has three places.
pub fn expect_force(text: Str, force: F64) {
  if not (0 < force < 0.001) { return expect_number(text, force, 3) }

  last_place = F64(10).pow(force.log10().floor() - 2)
  expect text.to_float() is some(shown) and (shown - force).abs() <= last_place * 0.500001
}

pub fn expect_percent(text: Str, ratio: F64) {
  expect text.ends_with("%")
  expect_number(text.trim_suffix("%"), ratio * 100, 1)
}

// Expects `name` to be that of the force with the largest ratio.
pub fn expect_worst_force(name: Str, ratios: [F64]) {
  expect forces.find(name) is some(force) and ratios[force] >= largest(ratios) - 1e-12
}
