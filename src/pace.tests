const remark: Remark = "x".repeat(231)  // This counts as 256 bytes, which take 512 ms.

test "a remark that has had its time never waits" {
  now = Clock.monotonic()
  var allowance = TalkAllowance(now)
  for _ in 0..100 {
    expect allowance.next_line_at(remark, now - 512ms, now) == now
  }
}

test "faster talk waits once it has used up 8 KB, which come back at 500 bytes a second" {
  now = Clock.monotonic()
  var allowance = TalkAllowance(now)
  for _ in 0..32 { expect allowance.next_line_at(remark, now, now) == now }
  expect allowance.next_line_at(remark, now - 12ms, now) == now + 500ms
  expect allowance.next_line_at(remark, now + 511ms, now + 511ms) == now + 1023ms
  expect allowance.next_line_at(remark, now + 512ms, now + 512ms) == now + 512ms
}

test "a pass waits until nobody is over 16 KB behind, or its turn has half a second left" {
  now = Clock.monotonic()
  var behind = Backlog()
  behind.add(16_000, now)
  expect pass_allowed_at([Backlog(), behind], turn_ends: now + 60s) == now
  behind.add(4000, now)
  expect pass_allowed_at([Backlog(), behind], turn_ends: now + 60s) == now + 1s
  expect pass_allowed_at([Backlog(), behind], turn_ends: now + 1s) == now + 500ms
}
