// Taking and leaving a seat, and what a refused join is told.
import tasks
import server/scenarios { close, wait, write_bytes }
import ../main {
  connect, hint, name_taken, receive, seat, send, table_full, under_way, with_server,
}

with scenarios

type People = Int where 1 <= it <= 6
type Computers = Int where 0 <= it <= 5

test "a table hears who comes and goes, and other tables don't" {
  with_server(() => {
    seat(["ann"])
    seat(["zoe"], "club")
    connect("bob")
    expect send("bob", "\r\nJoin Bob\r\n") == "joined: bob\ntable: main has ann, bob\n{hint}"
    expect receive("ann") == "joined: bob\ntable: main has ann, bob\n"

    reply = write_bytes("bob", "quit\njoin bob\n", 1s)
    expect reply.bytes() == "bye: thanks for riding\n"
    expect reply.is_closed()
    expect receive("ann") == "left: bob\ntable: main has ann\n"
    expect receive("zoe") == ""
  })
}

test "a player can read the help, look at their table, and move to another" {
  with_server(() => {
    seat(["ann", "bob"])
    expect send("ann", "help\n").contains("by 6 teeth at most, and the two must total 34 to 50")
    expect send("ann", "look\n") == "table: main has ann, bob\n"
    connect("cy")
    expect send("cy", "join cy\n").ends_with("ready: anyone may type start\n")
    expect send("cy", "leave\nleave\n") == "left: cy\nrefused: join a table first\n"
    expect send("cy", "join cy club\n") == "joined: cy\ntable: club has cy\n{hint}"
  })
}

test "a name is used once at a table, until its owner hangs up" {
  with_server(() => {
    seat(["ann"])
    expect send("ann", "join ann club\n") == "refused: you're already at a table\n"
    connect("other")
    expect send("other", "join ANN\n") == name_taken
    close("ann")
    wait(1s)
    expect send("other", "join ann\n") == "joined: ann\ntable: main has ann\n{hint}"
  })
}

test "of three who want the last seat at once, one gets it" {
  with_server(() => {
    seat(["a", "b", "c", "d", "e"])
    for i in 0..3 { connect("p{i}") }
    replies = simulate(only: [], () => tasks.map_index(3, i => send("p{i}", "join p{i}\n")))
    expect replies.count(reply => reply.starts_with("joined: ")) == 1
    expect replies.count(reply => reply == table_full) == 2
  })
}

test "a bad name or card is refused for what's wrong with it" {
  with_server(() => {
    connect("ann")
    expect send("ann", "join ann!\n") == "refused: a name is 1 to 16 letters (a to z) or digits\n"
    expect send("ann", "rear 11\n") == "refused: a card is an even number of teeth, from 10 to 32\n"
  })
}

test "a join is refused for a bad name first, and next for having a seat" {
  with_server(() => {
    seat(["ann"])
    seat(["bob", "cy", "di"], "hill")
    expect send("bob", "start\n").starts_with("start: ")
    expect send("ann", "join ann! hill\n")
      == "refused: a name is 1 to 16 letters (a to z) or digits\n"
    expect send("ann", "join ann hill\n") == "refused: you're already at a table\n"
  })
}

test "a table that's full or playing says so, even if the name is taken too" {
  with_server(() => {
    six = ["ann", "b", "c", "d", "e", "f"]
    seat(six)
    seat(["bob", "cy"], "hill")
    connect("other ann")
    expect send("other ann", "join ann hill\nstart\n").contains("start: ")
    for name in ["bob", "cy"] { _ = receive(name) }

    connect("newcomer")
    expect send("newcomer", "join ann\n") == table_full
    expect send("newcomer", "join ann hill\n") == under_way
    for name in six { expect receive(name) == "" }
    for name in ["other ann", "bob", "cy"] { expect receive(name) == "" }
  })
}

test "a refused join says how to get in, and other refusals don't" {
  with_server(() => {
    seat(["a", "b", "c", "d", "e", "f"])
    connect("di")
    expect send("di", "join di\n") == table_full
    expect send("a", "bot\n") == "refused: that table is full\n"
    _ = send("a", "start\n")
    expect send("di", "join di\n") == under_way
    expect send("a", "start\n") == "refused: a game is under way at that table\n"
    expect send("di", "join di hill\n").starts_with("joined: di\n")
    connect("other")
    expect send("other", "join DI hill\n") == name_taken
  })
}

test "whatever keeps a newcomer from a table, doing as they're told gets them a seat" (
  people: People,
  computers: Computers,
  is_busy: Bool,
  has_started: Bool,
) {
  wanted_name = each("p0", "bot1", "di")
  with_server(() => {
    for at in 0..people { seat(["p{at}"]) }
    churn = if is_busy { "unbot\nbot\n".repeat(30) } else { "" }
    _ = send(
      "p0",
      "bot\n".repeat(computers) + churn + if has_started { "start\n" } else { "look\n" },
    )
    connect("newcomer")

    var name: Text = wanted_name, table_name = "main"
    for _ in 0..3 {
      reply = send("newcomer", "join {name} {table_name}\n")
      if reply.starts_with("joined: ") { break }
      match reply.cut_text(". ").1 else reply {
        "Type join NAME TABLE to use another\n" => table_name = "hill"
        "Join under another\n" => name = "zoe"
        advice => {
          expect advice == "Try again in a second\n"
          wait(1s)
        }
      }
    }

    expect send("newcomer", "look\n").contains("table: {table_name} has ")
  })
}
