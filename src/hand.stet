// A player's cards, and the shifts that they allow.
must only panic explicitly

import ./gear { Gear, Shift, Slope, Teeth }

// Even game.stet can only read the cards by calling `cards`, and main.stet says what may call that.
pub type Hand { held: List<Teeth> }

pub fn Hand.new(take held: List<Teeth>) -> Hand { Hand { held } }

pub fn Hand.size(self) -> Int { @held.size }

pub fn Hand.is_empty(self) -> Bool { @held.is_empty() }

pub fn Hand.cards(self) -> [Teeth] { @held }

pub spec fn copies(hand: [Teeth], card: Teeth) -> Int { hand.count(each => each == card) }

// How many cards of one size a shift uses up.
pub spec fn cost(shift: Shift, card: Teeth) -> Int {
  match shift {
    :front(played) | :rear(played) => Int(played == card)
    :both(front, rear) => Int(front == card) + Int(rear == card)
  }
}

pub spec fn can_pay(hand: [Teeth], shift: Shift) -> Bool {
  match shift {
    :front(card) | :rear(card) => copies(hand, card) >= 1
    :both(front, rear) =>
      copies(hand, front) >= cost(shift, front) and copies(hand, rear) >= cost(shift, rear)
  }
}

pub fn holds(hand: [Teeth], shift: Shift) -> Bool {
  claim result == can_pay(hand, shift)

  match shift {
    :front(card) | :rear(card) => hand.has(card)
    :both(front, rear) if front == rear => hand.count(card => card == front) >= 2
    :both(front, rear) => hand.has(front) and hand.has(rear)
  }
}

fn discard(edit hand: List<Teeth>, played: Teeth) {
  proved require copies(hand, played) >= 1
  claim hand.size == old hand.size - 1
  claim every card: Teeth {
    copies(hand, card) == copies(old hand, card) - Int(played == card)
  }

  hand.remove(hand.find(played) else panic("the hand holds the card"))
}

pub fn Hand.pay(edit self, shift: Shift) {
  proved require can_pay(@held, shift)
  claim @held.size == old @held.size - if shift is :both(_, _) { 2 } else { 1 }
  claim every card: Teeth {
    copies(@held, card) == copies(old @held, card) - cost(shift, card)
  }

  match shift {
    :front(card) | :rear(card) => discard(edit @held, card)
    :both(front, rear) => {
      discard(edit @held, front)
      discard(edit @held, rear)
    }
  }
}

fn every_shift() -> List<Shift> {
  claim every shift: Shift { result.has(shift) }
  claim result.all_distinct(shift => shift)

  fronts = gear.sizes.map(card => Shift.front(card))
  rears = gear.sizes.map(card => Shift.rear(card))
  pairs = gear.sizes.flat_map(front => gear.sizes.map(rear => Shift.both(front, rear)))
  fronts + rears + pairs
}

pub fn legal_shifts(hand: [Teeth], from: Gear, slope: Slope) -> List<Shift> {
  claim every shift: Shift {
    result.has(shift) == (can_pay(hand, shift) and gear.is_legal(from, from.after(shift), slope))
  }

  claim result.all_distinct(shift => shift)

  every_shift().filter(shift => {
    holds(hand, shift) and gear.fault(from, from.after(shift), slope) is none
  })
}
