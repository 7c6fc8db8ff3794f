// The bicycle, and the rules that a shift has to meet.
must only panic explicitly

pub const max_jump = 6    // how many teeth the chain can hop, on each wheel
pub const min_chain = 34  // With fewer teeth than this on both wheels together, the chain sags.
pub const max_chain = 50  // With more, it doesn't reach.

// A card, or a wheel on the bicycle.
pub type Teeth = Int where 10 <= it <= 32 and it % 2 == 0

pub const sizes: [Teeth; 12] = [10, 12, 14, 16, 18, 20, 22, 24, 26, 28, 30, 32]

pub data Gear { front: Teeth, rear: Teeth }
pub type Slope = downhill | uphill
pub type Shift = front(Teeth) | rear(Teeth) | both(front: Teeth, rear: Teeth)
pub type Fault = jump_too_far | chain_too_tight | chain_too_slack | same_ratio | wrong_way

// How often the rear wheel turns in 1,441,440 turns of the pedals. Every size divides that number,
// so this is exact, and it orders gears without the cross-multiplying that the code does.
pub spec fn wheel_turns(gear: Gear) -> Int { gear.front * (1_441_440 / gear.rear) }

// The rule in README.md's words, with its numbers written out, for the code to be judged against.
pub spec fn is_legal(from: Gear, to: Gear, slope: Slope) -> Bool {
  beats = match slope {
    :downhill => wheel_turns(to) > wheel_turns(from)
    :uphill => wheel_turns(to) < wheel_turns(from)
  }

  beats
    and -6 <= to.front - from.front <= 6
    and -6 <= to.rear - from.rear <= 6
    and 34 <= to.front + to.rear <= 50
}

// Whether what a player is told about this fault is true of their shift.
pub spec fn is_at_fault(from: Gear, to: Gear, slope: Slope, reason: Fault) -> Bool {
  match reason {
    :jump_too_far => not (-6 <= to.front - from.front <= 6 and -6 <= to.rear - from.rear <= 6)
    :chain_too_tight => to.front + to.rear > 50
    :chain_too_slack => to.front + to.rear < 34
    :same_ratio => wheel_turns(to) == wheel_turns(from)
    :wrong_way => match slope {
      :downhill => wheel_turns(to) < wheel_turns(from)
      :uphill => wheel_turns(to) > wheel_turns(from)
    }
  }
}

pub fn Gear.chain(self) -> Int { @front + @rear }

// Positive if this gear is higher than the other, negative if it's lower, and 0 for equal ratios.
pub fn Gear.compare(self, other: Gear) -> Int {
  claim (result > 0) == (wheel_turns(self) > wheel_turns(other))
  claim (result < 0) == (wheel_turns(self) < wheel_turns(other))

  // Both divisions are exact, so the two orders differ only by a positive factor.
  prove 1_441_440 / @rear * @rear == 1_441_440
  prove 1_441_440 / other.rear * other.rear == 1_441_440 by { cases other.rear }
  prove (wheel_turns(self) - wheel_turns(other)) * @rear * other.rear
    == 1_441_440 * (@front * other.rear - other.front * @rear)
  @front * other.rear - other.front * @rear
}

pub fn Gear.after(self, shift: Shift) -> Gear {
  claim match shift {
    :front(card) => result.front == card and result.rear == @rear
    :rear(card) => result.front == @front and result.rear == card
    :both(front, rear) => result.front == front and result.rear == rear
  }

  match shift {
    :front(front) => Gear { ..self, front }
    :rear(rear) => Gear { ..self, rear }
    :both(front, rear) => Gear { front, rear }
  }
}

// Says why the bicycle can't go from one gear to the other on this slope, or none if it can.
pub fn fault(from: Gear, to: Gear, slope: Slope) -> Fault? {
  claim (result is none) == is_legal(from, to, slope)
  claim if result is some(reason) { is_at_fault(from, to, slope, reason) }

  jump = max((to.front - from.front).abs(), (to.rear - from.rear).abs())
  if jump > max_jump { return :jump_too_far }
  if to.chain() > max_chain { return :chain_too_tight }
  if to.chain() < min_chain { return :chain_too_slack }
  rise = to.compare(from)
  if rise == 0 { return :same_ratio }
  if (rise > 0) != (slope is :downhill) { return :wrong_way }
  none
}

// Two gears that are multiples of one fraction, such as 18/12 and 24/16, never beat each other.
pub proof fn equal_ratios_never_beat(a: Gear, b: Gear, slope: Slope, p: u8, q: u8, m: u8, n: u8) {
  require a.front == p * m, a.rear == q * m, b.front == p * n, b.rear == q * n

  claim fault(a, b, slope) is not none
}

// Two players can't shed their hands by swapping the same gears back and forth on one road.
pub proof fn no_shift_can_be_undone(a: Gear, b: Gear, slope: Slope) {
  claim fault(a, b, slope) is not none or fault(b, a, slope) is not none
}

// The ratio to three places, which is enough to tell any two different ratios apart. It's only for
// players to read, and no rule uses it.
pub fn Gear.decimal(self) -> Text {
  thousandths = (@front * 1000 + @rear / 2) / @rear
  "{thousandths / 1000}.{(thousandths % 1000).zero_pad(3)}"
}
