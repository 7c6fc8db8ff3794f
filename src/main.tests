// These tests run the real main on a simulated network and clock, so a wait takes no time and a
// race can be repeated.
import tasks
import server/scenarios { checkpoint, close, send_sigterm, wait, write_bytes }

fn with_server(scenario: fn()) {
  scenarios.run(main, settings: ["--listen", "127.0.0.1:8090"], scenario)
}

// Sends text on the named connection, which stays open, and returns what arrives within a second.
fn send(connection: Str, text: Str) -> Text {
  write_bytes(connection, text, 1s).bytes().utf8_lossy()
}

fn receive(connection: Str) -> Text { send(connection, "") }

fn connect(connection: Str) { expect receive(connection).starts_with("welcome: ") }

// Seats each player on a connection of the same name, and reads all that they're told about it.
fn seat(players: [Str], table_name: Str = "main") {
  for player in players {
    connect(player)
    expect send(player, "join {player} {table_name}\n").starts_with("joined: {player}\n")
  }

  for player in players { _ = receive(player) }
}

test "a table hears who comes and goes, and other tables don't" with scenarios {
  with_server(() => {
    seat(["ann"])
    seat(["zoe"], "club")
    connect("bob")
    expect send("bob", "\r\nJoin Bob\r\n") == "joined: bob\ntable: main has ann, bob\n"
    expect receive("ann") == "joined: bob\ntable: main has ann, bob\n"

    reply = write_bytes("bob", "quit\njoin bob\n", 1s)
    expect reply.bytes() == "bye: thanks for riding\n"
    expect reply.is_closed()
    expect receive("ann") == "left: bob\ntable: main has ann\n"
    expect receive("zoe") == ""
  })
}

test "a name is used once at a table, until its owner hangs up" with scenarios {
  with_server(() => {
    seat(["ann"])
    expect send("ann", "join ann club\n") == "refused: you're already at a table\n"
    connect("other")
    expect send("other", "join ANN\n") == "refused: someone at that table has that name\n"
    close("ann")
    wait(1s)
    expect send("other", "join ann\n") == "joined: ann\ntable: main has ann\n"
  })
}

test "of three who want the last seat at once, one gets it" with scenarios {
  with_server(() => {
    seat(["a", "b", "c", "d", "e"])
    for i in 0..3 { connect("p{i}") }
    replies = simulate(only: [], () => tasks.map_index(3, i => send("p{i}", "join p{i}\n")))
    expect replies.count(reply => reply.starts_with("joined: ")) == 1
    expect replies.count(reply => reply == "refused: that table is full\n") == 2
  })
}

test "a typo keeps the connection, and an endless line doesn't" with scenarios {
  with_server(() => {
    connect("ann")
    expect send("ann", "jion ann\n").starts_with("refused: that isn't a command")
    expect send("ann", "{"x".repeat(300)}\n") == "bye: that line was too long\n"
  })
}

test "only a client without a seat is dropped for silence" with scenarios {
  with_server(() => {
    seat(["ann"])
    connect("lurker")
    wait(11m)
    expect receive("lurker") == "bye: you were silent for too long\n"
    expect send("ann", "quit\n") == "bye: thanks for riding\n"
  })
}

test "a shutdown doesn't wait for a seated player" with scenarios {
  with_server(() => {
    seat(["ann"])
    since = checkpoint()
    send_sigterm()
    expect since.exit_codes() == [0]
    expect checkpoint().at - since.at < 1000
    expect receive("ann") == "bye: the server is shutting down\n"
  })
}
