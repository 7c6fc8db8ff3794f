// Turns that run out, and passes that come late or doubled.
import server/scenarios { checkpoint, wait }
import ../gear { Teeth }
import ../main {
  first_shift, lines_after, new_road, receive, seat, send, send_until, start_trio, stop_reading,
  too_long, trio, with_server,
}
import ../road { Road }

with scenarios

fn cards_in(prompt: Str) -> List<Teeth> {
  held = lines_after(prompt, "hand: ").last() else panic("a prompt shows the hand")
  held.words().filter_map(word => Teeth.of(try word.to_int()))
}

// Deals until two players have passed, and the third has a shift on this road and the next. Returns
// the third, and one of the two.
fn let_two_pass() -> (Text, Text) {
  seat(trio)
  loop {
    order = lines_after(send("ann", "start\n"), "start: the order of play is ")[0]
    [first, second, third] = order.split_text(", ").list() else panic("three were dealt in")
    for name in [first, second] { _ = send(name, "pass\n") }
    _ = receive(first)
    has_dropped = receive(third).contains("dropped: ")
    looked = send(third, "look\n")
    opens_next_road = Road.all.any(next => {
      looked.contains("Then comes {next.title}")
        and cards_in(looked).any(card => next.opens_with(card))
    })

    if not has_dropped and opens_next_road { return (third, first) }
    for line in ["leave\n", "join NAME\n"] {
      for name in trio { _ = send(name, line.replace("NAME", name)) }
    }
  }
}

test "a turn runs out after a minute, whatever refused plays its player sends" {
  with_server(() => {
    (leader, _) = start_trio()
    wait(55s)
    expect send(leader, "both 10 10\n").starts_with("refused: ")
    wait(6s)
    expect receive(leader).starts_with("passed: {leader}, who ran out of time\n")
  })
}

test "a table of silent players finishes, and those who lost their seats may rejoin" {
  with_server(() => {
    _ = start_trio()
    wait(7m)
    heard = trio.map(name => receive(name))
    expect heard.count(text => text.contains("over: ")) == 1
    for at, name in trio {
      if heard[at].contains("over: ") { continue }
      expect heard[at].ends_with("away: {name} has missed 2 turns in a row\nleft: {name}\n")
      expect send(name, "join {name}\n").contains("joined: {name}\n")
    }
  })
}

test "a turn runs out while its player's task is stuck writing to them" {
  with_server(turn_seconds: 5, () => {
    seat(["deaf", "ann", "bob"])
    stop_reading("deaf")
    expect send("ann", "start\n").starts_with("start: ")
    wait(20s)
    expect receive("bob").contains("passed: deaf, who ran out of time\n")
  })
}

test "a doubled pass doesn't give away the lead on a new road" {
  with_server(() => {
    (last, other) = let_two_pass()
    heard = send(last, "pass\npass\n")
    expect heard.starts_with("passed: {last}\ndropped: ") and heard.ends_with("60s\n{new_road}")
    told = receive(other)
    expect told.count("passed: ") == 1 and not told.contains("refused: ")
    expect lines_after(told, "turn: ")[0].starts_with("{last}, ")

    _ = send(last, "pass\n")
    expect receive(other).starts_with("passed: {last}\n")
  })
}

test "a late pass is refused, which changes neither the deadline nor the missed turn" {
  then_shifts = each(true, false)
  with_server(turn_seconds: 3, () => {
    (last, _) = let_two_pass()
    prompt = send_until(last, "", ["go: "])
    since = checkpoint()
    expect prompt.starts_with("passed: {last}, who ran out of time\ndropped: ")
    wait(1s)
    expect send(last, "pass\n") == new_road
    if then_shifts {
      expect send(last, "{first_shift(prompt)}\n").starts_with("played: {last}, ")
    } else {
      expect send_until(last, "", ["left: "])
        == "away: {last} has missed 2 turns in a row\nleft: {last}\n"
      expect 3000 <= checkpoint().at - since.at <= 4000
    }
  })
}

test "talk, a typo and a long line don't use up the refusal of a pass on a new road" {
  with_server(() => {
    (last, _) = let_two_pass()
    expect send(last, "pass\n").starts_with("passed: {last}\ndropped: ")
    expect send(last, "say oops\npas\n{"x".repeat(300)}\npass\n")
      == "said: {last}, oops\nrefused: that isn't a command. Type help\n{too_long}{new_road}"
    expect send(last, "pass\n").starts_with("passed: {last}\n")
  })
}
