// Seating computer riders, and playing against them.
import tasks
import server/scenarios { checkpoint, close, wait, write_bytes }
import ../main {
  connect, first_shift, hint, lines_after, name_taken, receive, seat, send, send_until, table_full,
  with_server,
}

with scenarios

type Milliseconds = Int where 0 <= it < 1000

// Starts a game in which ann is the only person, and returns all that she's told until it's over.
fn play_alone() -> Text {
  var heard = send_until("ann", "start\n", ["go: "]), story = copy heard
  while not heard.contains("over: ") {
    heard = send_until("ann", "{first_shift(heard)}\n", ["go: ", "over: "])
    story.add(heard)
  }

  story
}

test "a newcomer hears of computers, unless they already make up three" {
  with_server(() => {
    connect("ann")
    expect send("ann", "join ann\n").ends_with(hint)
    help = send("ann", "help\nbot\n")
    expect help.contains("help:   bot ") and help.contains("help:   unbot ")
    connect("bob")
    expect send("bob", "join bob\n").ends_with(", bob\nready: anyone may type start\n")
  })
}

test "one person and two computers make a game" {
  with_server(() => {
    seat(["ann"])
    expect send("ann", "bot\n") == "joined: bot1\ntable: main has ann, bot1 (computer)\n"
    expect send("ann", "bot\n") == """
      joined: bot2
      table: main has ann, bot1 (computer), bot2 (computer)
      ready: anyone may type start

      """
    wait(5m)
    expect receive("ann") == ""

    heard = send("ann", "start\nlook\nbot\nunbot\n")
    expect lines_after(heard, "cards: ")[0].count(" 10") == 3
    expect heard.ends_with("refused: a game is under way at that table\n".repeat(2))
  })
}

test "a person may have a computer's name, and unbot never unseats them" {
  with_server(() => {
    connect("ann")
    expect send("ann", "bot\nunbot\n") == "refused: join a table first\n".repeat(2)
    _ = send("ann", "join bot1\n")
    expect send("ann", "unbot\n") == "refused: there is no computer at this table\n"
    expect send("ann", "bot\n") == "joined: bot2\ntable: main has bot1, bot2 (computer)\n"
    expect send("ann", "unbot\n") == "left: bot2\ntable: main has bot1\n"
  })
}

test "a newcomer to a full table replaces the last computer, unless they're refused" {
  with_server(() => {
    seat(["ann"])
    _ = send("ann", "bot\n".repeat(5))
    five = "table: main has ann, bot1 (computer), bot2 (computer), bot3 (computer), bot4 (computer)"
    connect("cy")
    expect send("cy", "join bot5\n") == name_taken
    expect send("ann", "look\n") == "{five}, bot5 (computer)\n"

    arrival = "joined: cy\n{five}, cy\nready: anyone may type start\n"
    expect send("cy", "join cy\n") == arrival
    expect receive("ann") == "left: bot5\n{five}\n{arrival}"
    expect send("cy", "unbot\n").starts_with("left: bot4\n")
  })
}

test "people who join at once get every computer's seat, even while more are being seated" {
  with_server(() => {
    seat(["ann"])
    _ = send("ann", "bot\n".repeat(3))
    for i in 0..6 { connect("p{i}") }
    replies = simulate(only: [], () => tasks.map_index(7, i => {
      if i == 6 { send("ann", "bot\nunbot\nbot\nbot\n") } else { send("p{i}", "join p{i}\n") }
    }))

    expect replies[..6].count(reply => reply.starts_with("joined: ")) == 5
    expect replies[..6].count(reply => reply == table_full) == 1
    expect send("ann", "unbot\n") == "refused: there is no computer at this table\n"
  })
}

test "a computer that's refused at a busy table is seated a second later" {
  with_server(() => {
    connect("ann")
    heard = send("ann", "join ann busy\n{"bot\nunbot\n".repeat(29)}bot\n")
    expect heard.count("joined: bot1\n") == 29
    expect heard.ends_with(
      "refused: too many have come and gone at that table. Try again in a second\n"
    )
    wait(1s)
    expect send("ann", "bot\n") == "joined: bot1\ntable: busy has ann, bot1 (computer)\n"
  })
}

test "five computers play out a game with one-second turns, and stay seated" {
  with_server(turn_seconds: 1, () => {
    seat(["ann"])
    expect send("ann", "bot\n".repeat(6)).ends_with("start\nrefused: that table is full\n")
    story = play_alone()
    expect lines_after(story, "passed: ").all(line => line.ends_with(", who has no shift"))
    expect not story.contains("(computer)")
    expect lines_after(story, "rank: ").map(line => Text(line[2..])).sorted()
      == ["ann", "bot1", "bot2", "bot3", "bot4", "bot5"]
    expect send("ann", "look\n").count(" (computer)") == 5
  })
}

test "a computer plays after half a second and within two, whatever is typed meanwhile" (
  delay: Milliseconds,
) {
  noise = each("", "look\npass\nfront 20\nbot\nunbot\nstart\nsay hurry\n")
  with_server(() => {
    seat(["ann"])
    _ = send_until("ann", "bot\nbot\nstart\n", ["go: "])
    wait(1ms * delay)
    var since = checkpoint()
    while not send("ann", "pass\n").contains("turn: bot") { since = checkpoint() }
    while not write_bytes("ann", noise, 50ms).bytes().contains("played: bot") {
      expect checkpoint().at - since.at <= 2000
    }

    // A read returns up to 100 ms after the line has arrived.
    expect 600 <= checkpoint().at - since.at <= 2000
  })
}

test "the computers and their game go with the last person" {
  way = each("leave\n", "quit\n", "hang up")
  setup = each("bot\nbot\n", "bot\nbot\nstart\n")
  with_server(() => {
    seat(["ann"])
    _ = send("ann", setup)
    if way == "hang up" { close("ann") } else { _ = send("ann", way) }
    connect("bob")
    expect send("bob", "join bob\n") == "joined: bob\ntable: main has bob\n{hint}"
  })
}

test "a game goes on while a person is left, and goes when they lose their seat" {
  with_server(() => {
    seat(["ann", "bob"])
    _ = send("ann", "bot\nbot\nstart\n")
    close("bob")
    heard = send_until("ann", "", ["left: ann"])
    expect heard.contains("left: bob\ntable: main has ann, bot1 (computer), bot2 (computer)\n")
    expect lines_after(heard, "cards: ").last()?.count(", ") == 2
    expect heard.ends_with("away: ann has missed 2 turns in a row\nleft: ann\n")
    expect send("ann", "join ann\n") == "joined: ann\ntable: main has ann\n{hint}"
  })
}
