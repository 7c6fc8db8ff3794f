const level = Gear { front: 20, rear: 20 }

test "single wheels are listed before pairs, and each shift once" {
  expect legal_shifts([24, 16, 24, 32], level, :downhill) == [:front(24), :rear(16), :both(24, 16)]
  expect legal_shifts([24, 16, 24, 32], level, :uphill) == [:front(16), :rear(24), :both(16, 24)]
}

expect legal_shifts([], level, :downhill) == []
expect legal_shifts([10, 20, 20, 32], level, :downhill) == []

test "one card can't go on both wheels" {
  from = Gear { front: 18, rear: 22 }
  expect not legal_shifts([20], from, :downhill).has(:both(20, 20))
  expect legal_shifts([20, 20], from, :downhill).has(:both(20, 20))
}

test "paying takes one copy for each wheel" {
  var hand = Hand([12, 20, 20, 20, 30])
  hand.pay(:both(20, 20))
  expect hand.cards() == [12, 20, 30]
  hand.pay(:rear(12))
  expect hand.cards() == [20, 30]
}
