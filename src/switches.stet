// A graph of many-way switches. It says what has to be decided, and leaves the order of the
// comparisons to layout.stet. Equal switches are stored once.
import ./calls { ArgIndex, Call, Verdict }

// The part of a call that's compared.
pub type Field = number | bits(ArgIndex, u64)

pub fn Field.read_from(self, call: Call) -> u64 {
  match self {
    :number => call.number
    :bits(arg, mask) => call.args[arg] & mask
  }
}

// Where to go next: to a verdict, or to a position in a list of switches or nodes.
pub type Target = verdict(Verdict) | step(u32)

pub data Arm { first: u64, last: u64, target: Target }

// The arms rise, and between them hold every value that the field can have.
pub data Switch { field: Field, arms: List<Arm> }

pub fn Switch.arm_index(self, call: Call) -> Int {
  value = @field.read_from(call)
  @arms.partition_point(arm => arm.last < value)
}

// Adds the next arm, or widens the last one if it leads to the same place.
pub fn add_arm(edit arms: List<Arm>, arm: Arm) {
  if edit arms.last() is some(previous) and previous.target == arm.target {
    previous.last = arm.last
  } else {
    arms.push(arm)
  }
}

// A switch leads only to those before it.
pub type Switches { pub readonly list: List<Switch> = [], positions: Map<Switch, u32> = Map() }

pub fn Switches.new() -> Switches { Switches {} }

pub fn Switches.add(edit self, take switch: Switch) -> Target {
  if switch.arms is [only] { return only.target }
  if @positions.get(switch) is some(position) { return :step(position) }

  position = u32(@list.size)
  @positions[switch] = position
  @list.push(switch)
  :step(position)
}

pub data Case { value: u64, target: Target }

// Adds a switch on `arg & mask`. The cases' values have to rise, and to lie within the mask.
pub fn Switches.add_cases(
  edit self,
  arg: ArgIndex,
  mask: u64,
  cases: [Case],
  otherwise: Target,
) -> Target {
  // A gap's ends are values that the masked bits can have, so no arm is made for an impossible gap.
  var arms = List<Arm>(), next: u64? = 0
  for case in cases {
    if next is some(first) and first < case.value {
      add_arm(edit arms, Arm { first, last: (case.value - 1) & mask, target: otherwise })
    }

    add_arm(edit arms, Arm { first: case.value, last: case.value, target: case.target })
    next = value_after(case.value, mask)
  }

  if next is some(first) {
    add_arm(edit arms, Arm { first, last: mask, target: otherwise })
  }

  @add(Switch { field: :bits(arg, mask), arms })
}

// The next larger number with no bits outside the mask. The carry passes over those bits.
fn value_after(value: u64, mask: u64) -> u64? {
  if value == mask { none } else { ((value | ~mask) + 1) & mask }
}
