// A graph of many-way switches. It says what has to be decided, and leaves the order of the
// comparisons to layout.stet. Equal switches are stored once.
import ./calls { ArgIndex, Call, Verdict }

// The part of a call that's compared.
pub type Field = number | bits(ArgIndex, u64)

pub fn Field.read_from(self, call: Call) -> u64 {
  match self {
    :number => call.number
    :bits(arg, mask) => call.args[arg] & mask
  }
}

// Where to go next: to a verdict, or to a position in a list of switches or nodes.
pub type Target = verdict(Verdict) | step(u32)

pub fn Target.is_before(self, end: Int) -> Bool {
  if self is :step(position) { position < end } else { true }
}

pub data Arm { first: u64, last: u64, target: Target }

pub spec fn arms_rise(arms: [Arm]) -> Bool {
  every j in 0..arms.size {
    arms[j].first <= arms[j].last and every i in 0..j { arms[i].last < arms[j].first }
  }
}

// Where the arm that holds this value leads.
pub spec fn target_for(arms: [Arm], value: u64) -> Target? {
  claim if result is some(target) {
    any arm in arms { arm.first <= value <= arm.last and arm.target == target }
  }

  top = try arms.last()
  if top.first <= value <= top.last { top.target } else { target_for(arms[..arms.size - 1], value) }
}

// The arms rise, and between them hold every value that the field can have.
pub data Switch { field: Field, arms: List<Arm> }

// The verdict that a call reaches from a target, or none if it meets a dead end.
pub spec fn outcome(switches: [Switch], target: Target, call: Call) -> Verdict? {
  decreases switches.size

  match target {
    :verdict(verdict) => verdict
    :step(position) => {
      switch = try switches.get(position)
      outcome(switches[..position], try target_for(switch.arms, switch.field.read_from(call)), call)
    }
  }
}

// Whether every target that led to a verdict before still leads to it.
pub spec fn keeps_outcomes(before: [Switch], now: [Switch]) -> Bool {
  every target: Target, call: Call {
    if outcome(before, target, call) is some(verdict) { outcome(now, target, call) == verdict }
  }
}

pub fn Switch.arm_index(self, call: Call) -> Int {
  claim every at, arm in @arms {
    if arms_rise(@arms) and arm.first <= @field.read_from(call) <= arm.last { result == at }
  }

  value = @field.read_from(call)
  @arms.partition_point(arm => arm.last < value)
}

// Adds the next arm, or widens the last one if it leads to the same place.
pub fn add_arm(edit arms: List<Arm>, arm: Arm) {
  proved require arms_rise(arms) and arm.first <= arm.last
  proved require every earlier in arms { earlier.last < arm.first }
  claim arms_rise(arms) and every each in arms { each.last <= arm.last }
  claim every value: u64 {
    if arm.first <= value <= arm.last { target_for(arms, value) == arm.target }
  }

  claim every value: u64 {
    if target_for(old arms, value) is some(target) { target_for(arms, value) == target }
  }

  if edit arms.last() is some(previous) and previous.target == arm.target {
    previous.last = arm.last
  } else {
    arms.push(arm)
  }
}

// A switch leads only to those before it.
pub type Switches { pub readonly list: List<Switch> = [], positions: Map<Switch, u32> = Map() }
  claim every switch, position in @positions { position < @list.size and @list[position] == switch }
  claim every position, switch in @list {
    arms_rise(switch.arms) and every arm in switch.arms { arm.target.is_before(position) }
  }

pub fn Switches.new() -> Switches { Switches {} }

pub fn Switches.add(edit self, take switch: Switch) -> Target {
  require every arm in switch.arms { arm.target.is_before(@list.size) }
  proved require arms_rise(switch.arms)
  claim keeps_outcomes(old @list, @list)
  claim every call: Call {
    if target_for((old switch).arms, (old switch).field.read_from(call)) is some(target) {
      outcome(@list, result, call) == outcome(old @list, target, call)
    }
  }

  if switch.arms is [only] { return only.target }
  if @positions.get(switch) is some(position) { return :step(position) }

  position = u32(@list.size)
  @positions[switch] = position
  @list.push(switch)
  :step(position)
}

pub data Case { value: u64, target: Target }

pub spec fn cases_rise_within(cases: [Case], mask: u64) -> Bool {
  every j in 0..cases.size {
    cases[j].value & mask == cases[j].value and every i in 0..j { cases[i].value < cases[j].value }
  }
}

pub spec fn case_target(cases: [Case], value: u64, otherwise: Target) -> Target {
  claim if every case in cases { case.value != value } {
    result == otherwise
  } else {
    any case in cases { case.value == value and case.target == result }
  }

  top = cases.last() else return otherwise
  if top.value == value {
    top.target
  } else {
    case_target(cases[..cases.size - 1], value, otherwise)
  }
}

// Adds a switch on `arg & mask`.
pub fn Switches.add_cases(
  edit self,
  arg: ArgIndex,
  mask: u64,
  cases: [Case],
  otherwise: Target,
) -> Target {
  proved require cases_rise_within(cases, mask)
  claim keeps_outcomes(old @list, @list)
  claim every call: Call {
    outcome(@list, result, call)
      == outcome(old @list, case_target(cases, call.args[arg] & mask, otherwise), call)
  }

  // allow(slow-guard): one pass over the arms, which are about to be hashed anyway
  @add(Switch { field: :bits(arg, mask), arms: arms_for(mask, cases, otherwise) })
}

// A gap's ends are values that the masked bits can have, so no arm is made for an impossible gap.
fn arms_for(mask: u64, cases: [Case], otherwise: Target) -> List<Arm> {
  proved require cases_rise_within(cases, mask)
  claim arms_rise(result)
  claim every value: u64 {
    if value & mask == value {
      target_for(result, value) == case_target(cases, value, otherwise)
    }
  }

  var arms = List<Arm>(), next: u64? = 0
  for at, case in cases {
    invariant next == if at == 0 { 0 } else { value_after(cases[at - 1].value, mask) }
    invariant arms_rise(arms) and every arm in arms { at > 0 and arm.last <= cases[at - 1].value }
    invariant every value: u64 {
      if value & mask == value and at > 0 and value <= cases[at - 1].value {
        target_for(arms, value) == case_target(cases, value, otherwise)
      }
    }

    if next is some(first) and first < case.value {
      add_arm(edit arms, Arm { first, last: value_before(case.value, mask), target: otherwise })
    }

    add_arm(edit arms, Arm { first: case.value, last: case.value, target: case.target })
    next = value_after(case.value, mask)
  }

  if next is some(first) {
    add_arm(edit arms, Arm { first, last: mask, target: otherwise })
  }

  arms
}

// The next larger number with no bits outside the mask. The carry passes over those bits.
fn value_after(value: u64, mask: u64) -> u64? {
  require value & mask == value
  claim if result is some(next) { value < next and next & mask == next and next <= mask }
  claim every other: u64 {
    if other & mask == other and value < other { result is some(next) and next <= other }
  }

  if value == mask { none } else { ((value | ~mask) + 1) & mask }
}

fn value_before(value: u64, mask: u64) -> u64 {
  require value & mask == value, value > 0
  claim result < value
  claim every other: u64 {
    if other & mask == other and other < value { other <= result }
  }

  (value - 1) & mask
}
