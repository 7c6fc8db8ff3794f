// How a computer rider chooses its shift. It sheds its hard cards first.
import ./gear { Gear, Shift, Slope, Teeth, wheel_turns }

const middle_size = 21

// The rule in README.md's words, for the code to be judged against.
pub spec fn is_better(shift: Shift, other: Shift, from: Gear, slope: Slope) -> Bool {
  if points(shift) != points(other) { return points(shift) > points(other) }
  match slope {
    :downhill => wheel_turns(from.after(shift)) > wheel_turns(from.after(other))
    :uphill => wheel_turns(from.after(shift)) < wheel_turns(from.after(other))
  }
}

spec fn points(shift: Shift) -> Int {
  match shift {
    :front(card) | :rear(card) => max(card - 21, 21 - card)
    :both(front, rear) => max(front - 21, 21 - front) + max(rear - 21, 21 - rear)
  }
}

fn hardness(card: Teeth) -> Int { (card - middle_size).abs() }

fn score(shift: Shift) -> Int {
  match shift {
    :front(card) | :rear(card) => hardness(card)
    :both(front, rear) => hardness(front) + hardness(rear)
  }
}

fn prefers(shift: Shift, other: Shift, from: Gear, slope: Slope) -> Bool {
  claim result == is_better(shift, other, from, slope)

  if score(shift) != score(other) { return score(shift) > score(other) }
  rise = from.after(shift).compare(from.after(other))
  if slope is :downhill { rise > 0 } else { rise < 0 }
}

pub fn choose(shifts: [Shift], from: Gear, slope: Slope) -> Shift {
  require not shifts.is_empty()
  claim shifts.has(result)
  claim every shift in shifts { not is_better(shift, result, from, slope) }

  var best = shifts[0]
  for shift in shifts {
    if prefers(shift, best, from, slope) { best = shift }
  }

  best
}
