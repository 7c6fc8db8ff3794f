// What the tests in scenes/ share. They run the real main on a simulated network and clock, so a
// wait takes no time and a race can be repeated.
import server/scenarios { write_bytes, write_bytes_until }

pub const address = "127.0.0.1:8090"
pub const hint = "hint: type bot to add a computer rider\n"
pub const too_long = "refused: that line is over 256 bytes\n"
pub const new_road = "refused: this is a new road. Type pass again if you mean it\n"
pub const table_full = "refused: that table is full. Type join NAME TABLE to use another\n"

pub const under_way =
  "refused: a game is under way at that table. Type join NAME TABLE to use another\n"

pub const name_taken = "refused: someone at that table has that name. Join under another\n"
pub const longest_remark: Text = "x".repeat(252)
pub const trio: [Str; 3] = ["ann", "bob", "cy"]

pub fn with_server(turn_seconds: Int? = none, scenario: fn()) {
  var settings: List<Text> = ["--listen", address]
  if turn_seconds is some(seconds) { settings += ["--turn-seconds", "{seconds}"] }
  scenarios.run(main, settings: settings.map(setting => setting[..]), scenario)
}

// Sends text on the named connection, which stays open, and returns what arrives within a second.
pub fn send(connection: Str, text: Str) -> Text {
  write_bytes(connection, text, 1s).bytes().utf8_lossy()
}

// Sends text, and returns all that arrives until one of the endings has.
pub fn send_until(connection: Str, text: Str, endings: [Str]) -> Text {
  write_bytes_until(connection, text, 10m, reply => endings.any(end => reply.bytes().contains(end)))
    .bytes()
    .utf8_lossy()
}

pub fn receive(connection: Str) -> Text { send(connection, "") }

pub fn connect(connection: Str) { expect receive(connection).starts_with("welcome: ") }

// Seats each player on a connection of the same name, and reads all that they're told about it.
pub fn seat(players: [Str], table_name: Str = "main") {
  for player in players {
    connect(player)
    expect send(player, "join {player} {table_name}\n").starts_with("joined: {player}\n")
  }

  for player in players { _ = receive(player) }
}

// What follows `prefix` on each line that begins with it.
pub fn lines_after(text: Str, prefix: Str) -> List<Text> {
  text.lines().filter_map(line => Text(try line.strip_prefix(prefix)))
}

pub fn first_shift(prompt: Str) -> Text { lines_after(prompt, "shift: ")[0].cut_text("  ").0 }

// Starts a game, and returns what each of the trio was told.
pub fn deal_trio() -> List<Text> { [send("ann", "start\n"), receive("bob"), receive("cy")] }

pub fn who_was_asked(heard: [Text]) -> Int? { heard.find_where(text => text.contains("go: ")) }

// Seats the trio and starts a game. Returns the player who leads, and what they were told.
pub fn start_trio() -> (Text, Text) {
  seat(trio)
  heard = deal_trio()
  at = who_was_asked(heard) else panic("someone leads")
  (trio[at], heard[at])
}

// Has whoever was just asked play their first shift, unless they're one of the passers. Returns
// what each of the trio was told next.
pub fn take_turn(heard: [Text], passers: [Str] = []) -> List<Text> {
  at = who_was_asked(heard) else panic("it's someone's turn")
  mover = trio[at]
  reply = if passers.has(mover) {
    insist_on_passing(mover)
  } else {
    send(mover, "{first_shift(heard[at])}\n")
  }

  trio.map(name => if name == mover { reply } else { receive(name) })
}

// Asks for more than the socket holds and reads none of it, so the client's task gets stuck.
pub fn stop_reading(connection: Str) { _ = write_bytes(connection, "help\n".repeat(1000), 0s) }

// Passes, and passes again if that's refused on a new road.
pub fn insist_on_passing(connection: Str) -> Text {
  heard = send(connection, "pass\n")
  if heard == new_road { send(connection, "pass\n") } else { heard }
}
