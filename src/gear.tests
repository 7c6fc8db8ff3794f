fn judge(front: Teeth, rear: Teeth, shift: Shift, slope: Slope) -> Fault? {
  from = Gear { front, rear }
  fault(from, from.after(shift), slope)
}

test "the slope decides which way the gear has to go" {
  expect judge(20, 20, :front(22), :downhill) is none
  expect judge(20, 20, :rear(18), :downhill) is none
  expect judge(20, 20, :front(22), :uphill) == :wrong_way
  expect judge(20, 20, :rear(22), :uphill) is none
  expect judge(20, 20, :rear(22), :downhill) == :wrong_way
}

test "an equal ratio beats nothing, and the nearest unequal one does" {
  expect judge(24, 16, :both(30, 20), each(Slope.all)) == :same_ratio
  expect judge(24, 16, :front(24), each(Slope.all)) == :same_ratio
  expect judge(22, 24, :both(24, 26), :downhill) is none
  expect judge(22, 24, :both(24, 26), :uphill) == :wrong_way
}

test "each wheel may jump six teeth and no more" {
  expect judge(20, 20, :both(26, 14), :downhill) is none
  expect judge(20, 20, :front(28), :downhill) == :jump_too_far
  expect judge(24, 20, :rear(12), :downhill) == :jump_too_far
}

test "the chain's limits are inclusive" {
  expect judge(24, 22, :front(28), :downhill) is none
  expect judge(24, 22, :front(30), :downhill) == :chain_too_tight
  expect judge(20, 18, :rear(14), :downhill) is none
  expect judge(20, 18, :rear(12), :downhill) == :chain_too_slack
}

expect Gear { front: 20, rear: 30 }.decimal() == "0.667"
expect Gear { front: 32, rear: 16 }.decimal() == "2.000"

test "the decimals that players see order the gears as the fractions do" {
  gears = sizes.flat_map(front => sizes.map(rear => Gear { front, rear }))
  for a in gears {
    for b in gears { expect (a.decimal() < b.decimal()) == (a.compare(b) < 0) }
  }
}
