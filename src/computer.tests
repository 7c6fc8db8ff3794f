import ./hand

fn choice(cards: [Teeth], front: Teeth, rear: Teeth, slope: Slope) -> Shift {
  from = Gear { front, rear }
  choose(hand.legal_shifts(cards, from, slope), from, slope)
}

test score {
  :front(26)    => 5
  :rear(18)     => 3
  :both(26, 18) => 8
}

test "the highest score wins, even over a better gear" {
  expect choice([12, 18, 26, 28], 20, 20, :downhill) == :both(26, 18)
  expect choice([14, 16, 22], 20, 20, :downhill) == :both(22, 14)
  expect choice([24, 26, 20], 20, 22, :downhill) == :both(26, 24)
}

test "of equal scores, it takes the highest gear downhill and the lowest uphill" {
  expect choice([18], 16, 22, :downhill) == :rear(18)
  expect choice([18], 20, 16, :uphill) == :rear(18)
  expect choice([24], 18, 26, :downhill) == :front(24)
  expect choice([22], 28, 20, :uphill) == :front(22)
}

fn cards_of(shift: Shift) -> List<Teeth> {
  match shift {
    :front(card) | :rear(card) => [card]
    :both(front, rear) => [front, rear]
  }
}

// The fewest cards that could pay for either shift.
fn smallest_hand(one: Shift, other: Shift) -> List<Teeth> {
  gear.sizes.flat_map(size => {
    needed = [one, other].map(shift => cards_of(shift).count(card => card == size))
    List.filled(max(needed[0], needed[1]), size)
  })
}

// Shifts can tie, as `both 18 18` and `both 24 24` do. More cards never take a shift away, so the
// smallest hand that has both stands for every such hand.
test "whenever two shifts tie, their cards make a better one, so the rule always leaves one" {
  deck = gear.sizes.flat_map(size => List.filled(2, size))
  var ties = 0
  for from in gear.sizes.flat_map(front => gear.sizes.map(rear => Gear { front, rear })) {
    if not gear.min_chain <= from.chain() <= gear.max_chain { continue }
    for slope in Slope.all {
      shifts = hand.legal_shifts(deck, from, slope)
      for at, one in shifts {
        for other in shifts[..at] {
          if prefers(one, other, from, slope) or prefers(other, one, from, slope) { continue }
          ties += 1
          best = choice(smallest_hand(one, other), from.front, from.rear, slope)
          expect prefers(best, one, from, slope)
        }
      }
    }
  }

  expect ties > 0
}
