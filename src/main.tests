// These tests run the real main on a simulated network and clock, so a wait takes no time and a
// race can be repeated.
import arrays
import tasks
import server/scenarios {
  checkpoint, close, run_command, send_sigterm, wait, write_bytes, write_bytes_until,
}
import ./command { Command }
import ./gear { Teeth }
import ./road { Road }
import ./words

const address = "127.0.0.1:8090"

const hint = "hint: type bot to add a computer rider\n"
const too_long = "refused: that line is over 256 bytes\n"
const new_road = "refused: this is a new road. Type pass again if you mean it\n"
const table_full = "refused: that table is full. Type join NAME TABLE to use another\n"

const under_way =
  "refused: a game is under way at that table. Type join NAME TABLE to use another\n"

const name_taken = "refused: someone at that table has that name. Join under another\n"
const longest_remark: Text = "x".repeat(252)

fn with_server(turn_seconds: Int? = none, scenario: fn()) {
  var settings: List<Text> = ["--listen", address]
  if turn_seconds is some(seconds) { settings += ["--turn-seconds", "{seconds}"] }
  scenarios.run(main, settings: settings.map(setting => setting[..]), scenario)
}

// Runs another copy of the program, at the same address, until it exits.
fn run_again(options: Str = "") -> scenarios.CommandResult {
  run_command("--listen {address} {options}")
}

// Sends text on the named connection, which stays open, and returns what arrives within a second.
fn send(connection: Str, text: Str) -> Text {
  write_bytes(connection, text, 1s).bytes().utf8_lossy()
}

fn receive(connection: Str) -> Text { send(connection, "") }

fn connect(connection: Str) { expect receive(connection).starts_with("welcome: ") }

// Seats each player on a connection of the same name, and reads all that they're told about it.
fn seat(players: [Str], table_name: Str = "main") {
  for player in players {
    connect(player)
    expect send(player, "join {player} {table_name}\n").starts_with("joined: {player}\n")
  }

  for player in players { _ = receive(player) }
}

test "a table hears who comes and goes, and other tables don't" with scenarios {
  with_server(() => {
    seat(["ann"])
    seat(["zoe"], "club")
    connect("bob")
    expect send("bob", "\r\nJoin Bob\r\n") == "joined: bob\ntable: main has ann, bob\n{hint}"
    expect receive("ann") == "joined: bob\ntable: main has ann, bob\n"

    reply = write_bytes("bob", "quit\njoin bob\n", 1s)
    expect reply.bytes() == "bye: thanks for riding\n"
    expect reply.is_closed()
    expect receive("ann") == "left: bob\ntable: main has ann\n"
    expect receive("zoe") == ""
  })
}

test "a name is used once at a table, until its owner hangs up" with scenarios {
  with_server(() => {
    seat(["ann"])
    expect send("ann", "join ann club\n") == "refused: you're already at a table\n"
    connect("other")
    expect send("other", "join ANN\n") == name_taken
    close("ann")
    wait(1s)
    expect send("other", "join ann\n") == "joined: ann\ntable: main has ann\n{hint}"
  })
}

test "of three who want the last seat at once, one gets it" with scenarios {
  with_server(() => {
    seat(["a", "b", "c", "d", "e"])
    for i in 0..3 { connect("p{i}") }
    replies = simulate(only: [], () => tasks.map_index(3, i => send("p{i}", "join p{i}\n")))
    expect replies.count(reply => reply.starts_with("joined: ")) == 1
    expect replies.count(reply => reply == table_full) == 2
  })
}

const trio: [Str; 3] = ["ann", "bob", "cy"]

// What follows `prefix` on each line that begins with it.
fn lines_after(text: Str, prefix: Str) -> List<Text> {
  text.lines().filter_map(line => Text(try line.strip_prefix(prefix)))
}

fn first_shift(prompt: Str) -> Text { lines_after(prompt, "shift: ")[0].cut_text("  ").0 }

// Starts a game, and returns what each of the trio was told.
fn deal_trio() -> [Text; 3] { [send("ann", "start\n"), receive("bob"), receive("cy")] }

fn who_was_asked(heard: [Text]) -> Int? { heard.find_where(text => text.contains("go: ")) }

// Seats the trio and starts a game. Returns the player who leads, and what they were told.
fn start_trio() -> (Text, Text) {
  seat(trio)
  heard = deal_trio()
  at = who_was_asked(heard) else panic("someone leads")
  (trio[at], heard[at])
}

// Has whoever was just asked play their first shift, unless they're one of the passers. Returns
// what each of the trio was told next.
fn take_turn(heard: [Text; 3], passers: [Str] = []) -> [Text; 3] {
  at = who_was_asked(heard) else panic("it's someone's turn")
  mover = trio[at]
  reply = if passers.has(mover) {
    insist_on_passing(mover)
  } else {
    send(mover, "{first_shift(heard[at])}\n")
  }

  arrays.map(trio, name => if name == mover { reply } else { receive(name) })
}

test "a game needs a table of three, and then takes nobody else" with scenarios {
  with_server(() => {
    connect("di")
    expect send("di", "start\npass\nfront 20\n") == "refused: join a table first\n".repeat(3)
    seat(["ann", "bob"])
    expect send("ann", "start\n") == "refused: a game needs at least three players\n"
    expect send("ann", "front 20\n") == "refused: no game is under way\n"
    seat(["cy"])
    expect send("cy", "start\n").starts_with("start: ")
    expect send("di", "join di\n") == under_way
  })
}

test "three players play to a ranking, and start again" with scenarios {
  with_server(() => {
    seat(trio)
    var heard = deal_trio(), story = ""
    while who_was_asked(heard) is not none {
      heard = take_turn(heard)
      story.add(heard[0])
    }

    finishers = lines_after(story, "finished: ").map(line => Text(line.cut(' ').0))
    loser = trio.first_where(name => not finishers.has(name)) else panic("someone is last")
    for text in heard {
      expect lines_after(text, "rank: ") == ["1 {finishers[0]}", "2 {finishers[1]}", "3 {loser}"]
    }

    expect send("bob", "start\n").starts_with("start: ")
  })
}

test "players who start at once get one deal" with scenarios {
  with_server(() => {
    seat(trio)
    replies = simulate(only: [], () => tasks.map(trio, name => send(name, "start\n")))
    expect replies.all(reply => reply.count("start: ") == 1)
    expect replies.count(reply => reply.contains("refused: a game is under way")) == 2
  })
}

test "when everyone sends the same shift at once, only the leader's is played" with scenarios {
  with_server(() => {
    (leader, prompt) = start_trio()
    shift = first_shift(prompt)
    replies = simulate(only: [], () => tasks.map(trio, name => send(name, "{shift}\n")))
    for at, reply in replies {
      expect lines_after(reply, "played: ")[0].starts_with("{leader}, {shift}, ")
      expect reply.contains("refused: ") == (trio[at] != leader)
    }
  })
}

test "a turn runs out after a minute, whatever refused plays its player sends" with scenarios {
  with_server(() => {
    (leader, _) = start_trio()
    wait(55s)
    expect send(leader, "both 10 10\n").starts_with("refused: ")
    wait(6s)
    expect receive(leader).starts_with("passed: {leader}, who ran out of time\n")
  })
}

test "a table of silent players finishes, and those who lost their seats may rejoin"
    with scenarios {
  with_server(() => {
    _ = start_trio()
    wait(7m)
    heard = trio.map(name => receive(name))
    expect heard.count(text => text.contains("over: ")) == 1
    for at, name in trio {
      if heard[at].contains("over: ") { continue }
      expect heard[at].ends_with("away: {name} has missed 2 turns in a row\nleft: {name}\n")
      expect send(name, "join {name}\n").contains("joined: {name}\n")
    }
  })
}

test "hanging up in your turn hands it on at once" with scenarios {
  with_server(() => {
    (leader, _) = start_trio()
    close(leader)
    heard = trio.filter(name => name != leader).map(name => receive(name))
    expect heard.all(text => text.starts_with("left: {leader}\n"))
    expect heard.count(text => text.contains("go: ")) == 1
  })
}

test "a player can read the help, look at their table, and move to another" with scenarios {
  with_server(() => {
    seat(["ann", "bob"])
    expect send("ann", "help\n").contains("by 6 teeth at most, and the two must total 34 to 50")
    expect send("ann", "look\n") == "table: main has ann, bob\n"
    connect("cy")
    expect send("cy", "join cy\n").ends_with("ready: anyone may type start\n")
    expect send("cy", "leave\nleave\n") == "left: cy\nrefused: join a table first\n"
    expect send("cy", "join cy club\n") == "joined: cy\ntable: club has cy\n{hint}"
  })
}

test "a refused play leaves the hand and the turn as they were" with scenarios {
  with_server(() => {
    (leader, prompt) = start_trio()
    expect send(leader, "both 10 10\nboth 32 32\nfront 11\n").count("refused: ") == 3
    looked = send(leader, "look\n")
    expect lines_after(looked, "hand: ") == lines_after(prompt, "hand: ").last_items(1)
    expect lines_after(looked, "shift: ") == lines_after(prompt, "shift: ")
  })
}

// Asks for more than the socket holds and reads none of it, so the client's task gets stuck.
fn stop_reading(connection: Str) { _ = write_bytes(connection, "help\n".repeat(1000), 0s) }

test "a player who stops reading is dropped, and doesn't delay the table" with scenarios {
  with_server(() => {
    seat(["deaf", "ann"])
    stop_reading("deaf")
    for _ in 0..40 {
      expect send("ann", "leave\njoin ann\n".repeat(2)).count("joined: ann\n") == 2
      wait(1s)
    }

    wait(2m)
    expect receive("ann") == "left: deaf\ntable: main has ann\n"
  })
}

test "a turn runs out while its player's task is stuck writing to them" with scenarios {
  with_server(turn_seconds: 5, () => {
    seat(["deaf", "ann", "bob"])
    stop_reading("deaf")
    expect send("ann", "start\n").starts_with("start: ")
    wait(20s)
    expect receive("bob").contains("passed: deaf, who ran out of time\n")
  })
}

// Passes, and passes again if that's refused on a new road.
fn insist_on_passing(connection: Str) -> Text {
  heard = send(connection, "pass\n")
  if heard == new_road { send(connection, "pass\n") } else { heard }
}

// Starts a game in which the others only pass, and plays it until ann's hand is empty.
fn let_ann_finish() {
  var heard = deal_trio()
  while not heard[0].contains("finished: ann") { heard = take_turn(heard, passers: trio[1..]) }
}

test "a stranger who keeps coming and going can't get a player disconnected" with scenarios {
  with_server(() => {
    seat(["ann", "stranger"])
    _ = send("stranger", "leave\njoin stranger\n".repeat(1500))
    wait(2s)
    expect send("ann", "quit\n").ends_with("bye: thanks for riding\n")
  })
}

test "riders who keep passing can't get a player who has finished disconnected" with scenarios {
  with_server(() => {
    seat(trio)
    let_ann_finish()
    _ = tasks.map(trio[1..], name => send(name, "pass\n".repeat(4000)))
    wait(2s)
    expect send("ann", "quit\n").ends_with("bye: thanks for riding\n")
  })
}

test "a client that passes too fast is slowed down, and loses none of its lines" with scenarios {
  with_server(() => {
    _ = start_trio()
    since = checkpoint()
    heard = tasks.map(trio, name => {
      lines = "pass\n".repeat(600) + "help\n"
      write_bytes_until(name, lines, 2m, reply => reply.bytes().contains("help: ")).bytes()
    })

    // While one waits, the others use up their passes out of turn.
    var most = 0
    for at, name in trio {
      text = heard[at].utf8_lossy().cut_text("help: ").0
      news = text.replace("refused: it isn't your turn\n", "")
      passes = news.count("passed: {name}\n") + news.count(new_road)
      expect passes + text.count("refused: it isn't your turn\n") == 600
      expect news.size <= 24_000 + 4 * (checkpoint().at - since.at)
      most = max(most, news.size)
    }

    expect most > 16_000
  })
}

type Stage = before_a_game | during_a_game | after_finishing

// The match has to cover every command, so that a new one is tried here too.
fn typed(wanted: Command, name: Str) -> Text {
  match wanted {
    :join(_, _) => "join {name}\n"
    :bot => "bot\n"
    :unbot => "unbot\n"
    :start => "start\n"
    :play(shift) => "{words.shift(shift)}\n"
    :pass => "pass\n"
    :look => "look\n"
    :say(remark) => "say {remark.first_bytes(252)}\n"
    :leave => "leave\n"
    :help => "help\n"
    :quit => "quit\n"
  }
}

type Script = List<Command> where 1 <= it.size <= 8

test "whatever others type, over and over, a player is sent little enough for a slow line" (
  stage: Stage,
  script: Script,
) with scenarios {
  with_server(() => {
    seat(trio)
    match stage {
      :before_a_game => {}
      :during_a_game => _ = send("ann", "start\n")
      :after_finishing => let_ann_finish()
    }

    since = checkpoint()
    _ = tasks.map(trio[1..], name => {
      lines = script.map(wanted => typed(wanted, name)).join("")

      // Those who quit come back on a new connection.
      (connections, repeats) = if script.has(:quit) { (100, 1) } else { (1, 600) }
      tasks.map_index(connections, i => {
        send(if i == 0 { name } else { "{name}{i}" }, lines.repeat(repeats))
      })
    })

    heard = receive("ann")
    expect heard.size <= 24_000 + 4 * (checkpoint().at - since.at)  // That's 4 KB a second.
  })
}

test "a bad name or card is refused for what's wrong with it" with scenarios {
  with_server(() => {
    connect("ann")
    expect send("ann", "join ann!\n") == "refused: a name is 1 to 16 letters (a to z) or digits\n"
    expect send("ann", "rear 11\n") == "refused: a card is an even number of teeth, from 10 to 32\n"
  })
}

test "a typo keeps the connection, and so does a line that's too long" with scenarios {
  with_server(() => {
    connect("ann")
    expect send("ann", "jion ann\n").starts_with("refused: that isn't a command")
    expect send("ann", "{"x".repeat(300)}\n".repeat(2)) == too_long.repeat(2)
    expect send("ann", "quit\n") == "bye: thanks for riding\n"
  })
}

test "only a client without a seat is dropped for silence" with scenarios {
  with_server(() => {
    seat(["ann"])
    connect("lurker")
    wait(11m)
    expect receive("lurker") == "bye: you were silent for too long\n"
    expect send("ann", "quit\n") == "bye: thanks for riding\n"
  })
}

test "losing a seat after a long wait at the table leaves ten minutes to take another"
    with scenarios {
  with_server(() => {
    seat(trio)
    wait(20m)
    _ = send("ann", "start\n")
    wait(7m)

    // At least one of the two who have typed nothing for all this time has lost their seat.
    heard = trio.map(name => receive(name))
    expect heard.all(text => not text.contains("bye: "))
    wait(4m)
    expect trio.all(name => not receive(name).contains("bye: "))
    wait(6m)
    for at, name in trio {
      expect (receive(name) == "bye: you were silent for too long\n")
        != heard[at].contains("over: ")
    }
  })
}

test "half a line, typed after a long wait, doesn't keep a connection open without a seat"
    with scenarios {
  with_server(() => {
    seat(trio)
    wait(30m)
    for name in ["bob", "cy"] { _ = send(name, "lo") }
    _ = send("ann", "start\n")
    wait(20m)

    // At least one of the two has been without a seat for 13 minutes.
    expect ["bob", "cy"].any(name => receive(name).ends_with("bye: you were silent for too long\n"))
  })
}

type Minutes = Int where 0 <= it <= 30

test "whatever was typed in a seat, and when, the connection lasts ten minutes after losing it" (
  before: Minutes,
  after: Minutes,
) with scenarios {
  text = each("", "\n", "lo", "look\n", "look\nlo")
  with_server(() => {
    seat(["ann", "bob", "dealer"])
    wait(1m * before)
    for name in ["ann", "bob"] { _ = send(name, text) }
    wait(1m * after)
    _ = send("dealer", "start\nquit\n")

    // One of the two misses a second turn, and the other wins.
    heard = tasks.map(["ann", "bob"], name => {
      write_bytes_until(name, "", 5m, reply => reply.bytes().contains("away: ")).bytes()
    })

    since = checkpoint()
    loser = if heard[0].contains("away: ann") { "ann" } else { "bob" }
    expect write_bytes(loser, "", 1h).bytes() == "bye: you were silent for too long\n"
    expect 599_000 < checkpoint().at - since.at < 601_000
  })
}

const shutting_down = "bye: the server is shutting down\n"

fn shut_down_at_once() {
  since = checkpoint()
  send_sigterm()
  expect since.exit_codes() == [0]
  expect checkpoint().at - since.at < 1000
}

test "a shutdown doesn't wait for a seated player" with scenarios {
  with_server(() => {
    seat(["ann"])
    shut_down_at_once()
    expect receive("ann") == shutting_down
  })
}

// Sends text, and returns all that arrives until one of the endings has.
fn send_until(connection: Str, text: Str, endings: [Str]) -> Text {
  write_bytes_until(connection, text, 10m, reply => endings.any(end => reply.bytes().contains(end)))
    .bytes()
    .utf8_lossy()
}

// Starts a game in which ann is the only person, and returns all that she's told until it's over.
fn play_alone() -> Text {
  var heard = send_until("ann", "start\n", ["go: "]), story = copy heard
  while not heard.contains("over: ") {
    heard = send_until("ann", "{first_shift(heard)}\n", ["go: ", "over: "])
    story.add(heard)
  }

  story
}

test "one person and two computers make a game" with scenarios {
  with_server(() => {
    seat(["ann"])
    expect send("ann", "bot\n") == "joined: bot1\ntable: main has ann, bot1 (computer)\n"
    expect send("ann", "bot\n") == """
      joined: bot2
      table: main has ann, bot1 (computer), bot2 (computer)
      ready: anyone may type start

      """
    wait(5m)
    expect receive("ann") == ""

    heard = send("ann", "start\nlook\nbot\nunbot\n")
    expect lines_after(heard, "cards: ")[0].count(" 10") == 3
    expect heard.ends_with("refused: a game is under way at that table\n".repeat(2))
  })
}

test "five computers play out a game with one-second turns, and stay seated" with scenarios {
  with_server(turn_seconds: 1, () => {
    seat(["ann"])
    expect send("ann", "bot\n".repeat(6)).ends_with("start\nrefused: that table is full\n")
    story = play_alone()
    expect lines_after(story, "passed: ").all(line => line.ends_with(", who has no shift"))
    expect not story.contains("(computer)")
    expect lines_after(story, "rank: ").map(line => Text(line[2..])).sorted()
      == ["ann", "bot1", "bot2", "bot3", "bot4", "bot5"]
    expect send("ann", "look\n").count(" (computer)") == 5
  })
}

type Milliseconds = Int where 0 <= it < 1000

test "a computer plays after half a second and within two, whatever is typed meanwhile" (
  delay: Milliseconds,
) with scenarios {
  noise = each("", "look\npass\nfront 20\nbot\nunbot\nstart\nsay hurry\n")
  with_server(() => {
    seat(["ann"])
    _ = send_until("ann", "bot\nbot\nstart\n", ["go: "])
    wait(1ms * delay)
    var since = checkpoint()
    while not send("ann", "pass\n").contains("turn: bot") { since = checkpoint() }
    while not write_bytes("ann", noise, 50ms).bytes().contains("played: bot") {
      expect checkpoint().at - since.at <= 2000
    }

    // A read returns up to 100 ms after the line has arrived.
    expect 600 <= checkpoint().at - since.at <= 2000
  })
}

test "the computers and their game go with the last person" with scenarios {
  way = each("leave\n", "quit\n", "hang up")
  setup = each("bot\nbot\n", "bot\nbot\nstart\n")
  with_server(() => {
    seat(["ann"])
    _ = send("ann", setup)
    if way == "hang up" { close("ann") } else { _ = send("ann", way) }
    connect("bob")
    expect send("bob", "join bob\n") == "joined: bob\ntable: main has bob\n{hint}"
  })
}

test "a game goes on while a person is left, and goes when they lose their seat" with scenarios {
  with_server(() => {
    seat(["ann", "bob"])
    _ = send("ann", "bot\nbot\nstart\n")
    close("bob")
    heard = send_until("ann", "", ["left: ann"])
    expect heard.contains("left: bob\ntable: main has ann, bot1 (computer), bot2 (computer)\n")
    expect lines_after(heard, "cards: ").last()?.count(", ") == 2
    expect heard.ends_with("away: ann has missed 2 turns in a row\nleft: ann\n")
    expect send("ann", "join ann\n") == "joined: ann\ntable: main has ann\n{hint}"
  })
}

test "a person may have a computer's name, and unbot never unseats them" with scenarios {
  with_server(() => {
    connect("ann")
    expect send("ann", "bot\nunbot\n") == "refused: join a table first\n".repeat(2)
    _ = send("ann", "join bot1\n")
    expect send("ann", "unbot\n") == "refused: there is no computer at this table\n"
    expect send("ann", "bot\n") == "joined: bot2\ntable: main has bot1, bot2 (computer)\n"
    expect send("ann", "unbot\n") == "left: bot2\ntable: main has bot1\n"
  })
}

test "a newcomer to a full table replaces the last computer, unless they're refused"
    with scenarios {
  with_server(() => {
    seat(["ann"])
    _ = send("ann", "bot\n".repeat(5))
    five = "table: main has ann, bot1 (computer), bot2 (computer), bot3 (computer), bot4 (computer)"
    connect("cy")
    expect send("cy", "join bot5\n") == name_taken
    expect send("ann", "look\n") == "{five}, bot5 (computer)\n"

    arrival = "joined: cy\n{five}, cy\nready: anyone may type start\n"
    expect send("cy", "join cy\n") == arrival
    expect receive("ann") == "left: bot5\n{five}\n{arrival}"
    expect send("cy", "unbot\n").starts_with("left: bot4\n")
  })
}

test "people who join at once get every computer's seat, even while more are being seated"
    with scenarios {
  with_server(() => {
    seat(["ann"])
    _ = send("ann", "bot\n".repeat(3))
    for i in 0..6 { connect("p{i}") }
    replies = simulate(only: [], () => tasks.map_index(7, i => {
      if i == 6 { send("ann", "bot\nunbot\nbot\nbot\n") } else { send("p{i}", "join p{i}\n") }
    }))

    expect replies[..6].count(reply => reply.starts_with("joined: ")) == 5
    expect replies[..6].count(reply => reply == table_full) == 1
    expect send("ann", "unbot\n") == "refused: there is no computer at this table\n"
  })
}

test "seating and unseating computers can't get a player disconnected" with scenarios {
  cycle = each("unbot\nbot\n", "unbot\nbot\nleave\njoin stranger\n")
  with_server(() => {
    seat(["ann", "stranger"])
    _ = send("stranger", "bot\n".repeat(4) + cycle.repeat(1500))
    wait(2s)
    heard = send("ann", "quit\n")
    expect heard.size <= 24_000 and heard.ends_with("bye: thanks for riding\n")
  })
}

test "a newcomer hears of computers, unless they already make up three" with scenarios {
  with_server(() => {
    connect("ann")
    expect send("ann", "join ann\n").ends_with(hint)
    help = send("ann", "help\nbot\n")
    expect help.contains("help:   bot ") and help.contains("help:   unbot ")
    connect("bob")
    expect send("bob", "join bob\n").ends_with(", bob\nready: anyone may type start\n")
  })
}

test "talk reaches those who sit at the table, and nobody elsewhere or later" with scenarios {
  with_server(() => {
    seat(["ann", "bob"])
    seat(["cy"], "hill")
    connect("di")
    expect send("ann", "say Wait, Di is coming!\n") == "said: ann, Wait, Di is coming!\n"
    expect receive("bob") == "said: ann, Wait, Di is coming!\n"
    expect receive("cy") == ""
    expect send("di", "join di\n")
      == "joined: di\ntable: main has ann, bob, di\nready: anyone may type start\n"
  })
}

test "a remark keeps its case and inner spaces, and may fill a line" with scenarios {
  ending = each("\n", "\r\n")
  with_server(() => {
    seat(["ann", "bob"])
    expect send("bob", "SAY   Allez,  René  {ending}") == "said: bob, Allez,  René\n"
    expect receive("ann") == "said: bob, Allez,  René\n"

    expect send("ann", "say {longest_remark}{ending}") == "said: ann, {longest_remark}\n"
    expect receive("bob") == "said: ann, {longest_remark}\n"
    expect send("ann", "say {longest_remark}x{ending}") == too_long
    expect receive("bob") == ""
  })
}

test "talk without a seat is refused for its text first" with scenarios {
  with_server(() => {
    connect("ann")
    expect send("ann", "say hello\n") == "refused: join a table first\n"
    expect send("ann", "say\n") == "refused: there is nothing to say\n"
    expect send("ann", "say \u{1b}\n") == "refused: say it in plain text\n"
    expect send("ann", "sayhello\n") == "refused: that isn't a command. Type help\n"
    expect send("ann", "help\n")
      .contains("help:   say TEXT            talk to your table, in a line of 256 bytes at most\n")
  })
}

test "only the speaker hears of talk that isn't plain text" with scenarios {
  with_server(() => {
    seat(["ann", "bob"])
    for text in [concat(["hi\rrank: 1 ann"]), concat(["\u{1b}[2J"]), concat(["hi", [0xff]])] {
      expect write_bytes("ann", concat(["say ", text, "\n"]), 1s).bytes()
        == "refused: say it in plain text\n"
    }

    expect receive("bob") == ""
  })
}

test "a remark is never taken as a command, in or out of turn" with scenarios {
  with_server(() => {
    (leader, _) = start_trio()
    other = if leader == "bob" { "ann" } else { "bob" }
    before = send(leader, "look\n")
    expect send(leader, "say pass\n") == "said: {leader}, pass\n"
    expect receive(other) == "said: {leader}, pass\n"
    expect send(other, "say quit\n") == "said: {other}, quit\n"
    expect receive(leader) == "said: {other}, quit\n"

    // All but the time left is the same.
    after = send(leader, "look\n")
    expect after.contains("go: ") and after.cut_text("go: ").0 == before.cut_text("go: ").0
    expect send(other, "look\n").contains("hand: ")
  })
}

test "people who talk at once are heard in one order, each under their own name" with scenarios {
  with_server(() => {
    seat(trio)
    heard = simulate(only: [], () => tasks.map(trio, name => {
      send(name, "say {name} first\nsay {name} again\n")
    }))

    expect heard.all(text => text == heard[0] and text.lines().size == 6)
    for name in trio {
      expect lines_after(heard[0], "said: {name}, ") == ["{name} first", "{name} again"]
    }
  })
}

test "talking neither restarts a turn's timer nor makes up for a missed turn" with scenarios {
  with_server(turn_seconds: 3, () => {
    seat(["ann"])
    var heard = send_until("ann", "bot\nbot\nstart\n", ["go: "])
    for ending in [
      "passed: ann, who ran out of time\n",
      "away: ann has missed 2 turns in a row\n",
    ] {
      if not heard.contains("go: ") { heard = send_until("ann", "", ["go: "]) }
      since = checkpoint()
      wait(2s)
      expect send("ann", "say thinking\n") == "said: ann, thinking\n"
      heard = send_until("ann", "", [ending])
      expect heard.starts_with(ending) and 3000 <= checkpoint().at - since.at <= 4000
    }

    expect send("ann", "say sorry\n") == "refused: join a table first\n"
  })
}

// Plays games in which bob only passes, until he passes to a computer after ann's hand is empty.
// Returns the time of that pass, in milliseconds.
fn let_ann_finish_before_a_computer() -> Int {
  var line: Text = "start\n", story: Text = ""
  loop {
    heard = write_bytes("ann", line, 50ms).bytes().utf8_lossy()
    story.add(heard)
    line = if heard.contains("go: ") { "{first_shift(heard)}\n" } else { "" }
    if heard.contains("over: ") {
      line = "start\n"
      story.clear()
    }

    var asked = write_bytes("bob", "", 50ms).bytes().utf8_lossy()
    while asked.contains("go: ") {
      passed_at = checkpoint().at
      asked = insist_on_passing("bob")
      if story.contains("finished: ann") and asked.contains("turn: bot") { return passed_at }
    }
  }
}

test "someone who has finished may talk, and it doesn't hurry a computer" with scenarios {
  with_server(() => {
    seat(["ann", "bob"])
    _ = send("ann", "bot\nbot\n")
    turn_began = let_ann_finish_before_a_computer()
    expect send("ann", "say good luck\n").ends_with("\nsaid: ann, good luck\n")
    expect receive("bob") == "said: ann, good luck\n"
    expect send_until("bob", "", ["played: "]).starts_with("played: bot")
    expect 600 <= checkpoint().at - turn_began <= 2000
  })
}

test "a flood of talk can't get a player disconnected, or keep them from talking and playing"
    with scenarios {
  remark = each("x", longest_remark)
  with_server(() => {
    (leader, prompt) = start_trio()
    others = trio.filter(name => name != leader)
    _ = tasks.map(others, name => send(name, "say {remark}\n".repeat(60_000 / (remark.size + 5))))
    wait(20s)
    expect not receive(leader).contains("bye: ")
    heard = write_bytes(leader, "say {longest_remark}\n{first_shift(prompt)}\n", 10ms).bytes()
    expect heard.contains("said: {leader}, {longest_remark}\n")
    expect heard.contains("played: {leader}, ")
  })
}

test "a client that talks too fast is slowed down, and loses none of its lines" with scenarios {
  with_server(() => {
    seat(["ann", "bob"])
    remarks = List.filled_by(100, i => "{i}".pad_start(225, 'x'))
    since = checkpoint()
    heard = tasks.map(["ann", "bob"], name => {
      lines = if name == "ann" { remarks.map(remark => "say {remark}\n").join("") } else { "" }
      send_until(name, lines, ["x99\n"])
    })

    for text in heard { expect lines_after(text, "said: ann, ") == remarks }

    // Each line counts as 250 bytes. After the first 8 KB, she and the table have 500 a second
    // each.
    expect 16_000 <= checkpoint().at - since.at <= 17_000
  })
}

test "a client whose talk is being slowed still gets its news at once" with scenarios {
  with_server(() => {
    seat(["ann", "bob"])
    _ = send("ann", "say {longest_remark}\n".repeat(100))
    for _ in 0..10 {
      _ = write_bytes("bob", "say slow down\n", 10ms)
      expect write_bytes("ann", "", 10ms).bytes().contains("said: bob, slow down\n")
    }
  })
}

test "a shutdown doesn't wait for a backlog of talk" with scenarios {
  with_server(() => {
    seat(["ann"])
    _ = send("ann", "say {longest_remark}\n".repeat(100))
    shut_down_at_once()
    expect receive("ann").ends_with(shutting_down)
  })
}

test "hanging up with a backlog of talk frees the seat" with scenarios {
  with_server(() => {
    seat(["ann", "bob"])
    _ = send("ann", "say {longest_remark}\n".repeat(100))
    close("ann")
    wait(2s)
    expect receive("bob").ends_with("left: ann\ntable: main has bob\n")
  })
}

test "a paste of 8 KB isn't slowed, whatever is said at another table" with scenarios {
  with_server(() => {
    seat(["ann"])
    seat(["cy"], "hill")
    _ = send("cy", "say {longest_remark}\n".repeat(100))
    expect send("ann", "say {longest_remark}\n".repeat(29) + "look\n")
      == "said: ann, {longest_remark}\n".repeat(29) + "table: main has ann\n"
  })
}

test "strangers can't flood a table with talk by coming back on new connections" with scenarios {
  ending = each("leave\n", "quit\n", "say {longest_remark}\n".repeat(10))
  with_server(() => {
    seat(["ann"])
    since = checkpoint()
    var heard = 0
    for round in 0..40 {
      _ = tasks.map_index(5, i => {
        name = "stranger{round}x{i}".pad_end(16, 'x')
        _ = write_bytes(name, "join {name}\nsay {longest_remark}\n{ending}", 10ms)
        close(name)
      })

      heard += write_bytes("ann", "", 10ms).bytes().size
      expect heard <= 24_000 + 4 * (checkpoint().at - since.at)
    }

    expect send("ann", "quit\n").ends_with("bye: thanks for riding\n")
  })
}

test "a remark that's too long costs its speaker neither their turn nor their seat" with scenarios {
  ending = each("\n", "\r\n")
  with_server(() => {
    (leader, prompt) = start_trio()
    other = if leader == "bob" { "ann" } else { "bob" }
    expect send(leader, "say {"ж".repeat(127)}{ending}") == too_long
    expect receive(other) == ""
    looked = send(leader, "look\n")
    expect lines_after(looked, "hand: ") == lines_after(prompt, "hand: ").last_items(1)
    expect looked.contains("go: ")

    said = "said: {leader}, {"ж".repeat(126)}\n"
    expect send(leader, "say {"ж".repeat(126)}{ending}") == said
    expect receive(other) == said
  })
}

test "news arrives during a line that's too long, and the line's end isn't obeyed" with scenarios {
  with_server(() => {
    seat(["ann", "bob"])
    expect send("ann", " ".repeat(100_000)) == too_long
    _ = send("bob", "say hi\n")
    expect receive("ann") == "said: bob, hi\n"
    expect send("ann", "quit\nlook\n") == "table: main has ann, bob\n"
  })
}

type Overrun = Int where -3 <= it <= 70_000
type Gap = Int where 0 <= it <= 70_260

// A line that begins and ends with a command, and arrives in two parts.
data SplitLine { overrun: Overrun, has_cr: Bool, cut_at: Gap, counts_from_start: Bool }
type SplitLines = List<SplitLine> where 1 <= it.size <= 6

test "however long a line is, and however it arrives, it's obeyed whole or refused once" (
  lines: SplitLines,
) with scenarios {
  with_server(() => {
    seat(["ann", "bob"])
    for SplitLine { overrun, has_cr, cut_at, counts_from_start } in lines {
      remark = "a".pad_end(248 + overrun) + "quit"
      line = "say {remark}{if has_cr { "\r" } else { "" }}\n"
      gap = cut_at % line.size
      cut = if counts_from_start { gap } else { line.size - 1 - gap }
      var heard = send("ann", line[..cut])
      expect send("bob", "say hi\n") == "said: bob, hi\n"
      expect receive("ann") == "said: bob, hi\n"

      heard.add(send("ann", "{line[cut..]}look\n"))
      said = if overrun > 0 { "" } else { "said: ann, {remark}\n" }
      expect heard == "{if overrun > 0 { too_long } else { said }}table: main has ann, bob\n"
      expect receive("bob") == said
    }
  })
}

test "a line that never ends doesn't keep a connection open without a seat" with scenarios {
  with_server(() => {
    connect("ann")
    expect send("ann", "x".repeat(300)) == too_long
    for _ in 0..9 { expect write_bytes("ann", "x".repeat(300), 1m).bytes() == "" }
    wait(1m)
    expect receive("ann") == "bye: you were silent for too long\n"
  })
}

test "a shutdown doesn't wait for the end of a line that's too long" with scenarios {
  with_server(() => {
    seat(["ann"])
    expect send("ann", "x".repeat(300)) == too_long
    shut_down_at_once()
    expect receive("ann") == shutting_down
  })
}

fn cards_in(prompt: Str) -> List<Teeth> {
  held = lines_after(prompt, "hand: ").last() else panic("a prompt shows the hand")
  held.words().filter_map(word => Teeth.of(try word.to_int()))
}

// Deals until two players have passed, and the third has a shift on this road and the next. Returns
// the third, and one of the two.
fn let_two_pass() -> (Text, Text) {
  seat(trio)
  loop {
    order = lines_after(send("ann", "start\n"), "start: the order of play is ")[0]
    [first, second, third] = order.split_text(", ").list() else panic("three were dealt in")
    for name in [first, second] { _ = send(name, "pass\n") }
    _ = receive(first)
    has_dropped = receive(third).contains("dropped: ")
    looked = send(third, "look\n")
    opens_next_road = Road.all.any(next => {
      looked.contains("Then comes {next.title}")
        and cards_in(looked).any(card => next.opens_with(card))
    })

    if not has_dropped and opens_next_road { return (third, first) }
    for line in ["leave\n", "join NAME\n"] {
      for name in trio { _ = send(name, line.replace("NAME", name)) }
    }
  }
}

test "a doubled pass doesn't give away the lead on a new road" with scenarios {
  with_server(() => {
    (last, other) = let_two_pass()
    heard = send(last, "pass\npass\n")
    expect heard.starts_with("passed: {last}\ndropped: ") and heard.ends_with("60s\n{new_road}")
    told = receive(other)
    expect told.count("passed: ") == 1 and not told.contains("refused: ")
    expect lines_after(told, "turn: ")[0].starts_with("{last}, ")

    _ = send(last, "pass\n")
    expect receive(other).starts_with("passed: {last}\n")
  })
}

test "a late pass is refused, which changes neither the deadline nor the missed turn"
    with scenarios {
  then_shifts = each(true, false)
  with_server(turn_seconds: 3, () => {
    (last, _) = let_two_pass()
    prompt = send_until(last, "", ["go: "])
    since = checkpoint()
    expect prompt.starts_with("passed: {last}, who ran out of time\ndropped: ")
    wait(1s)
    expect send(last, "pass\n") == new_road
    if then_shifts {
      expect send(last, "{first_shift(prompt)}\n").starts_with("played: {last}, ")
    } else {
      expect send_until(last, "", ["left: "])
        == "away: {last} has missed 2 turns in a row\nleft: {last}\n"
      expect 3000 <= checkpoint().at - since.at <= 4000
    }
  })
}

test "a remark can't forge a line, or turn the rest of its own around" with scenarios {
  with_server(() => {
    seat(["ann", "bob"])
    for mark in "\u{2028}\u{2029}\u{202a}\u{202e}\u{2066}\u{2069}".chars {
      expect send("ann", "say hi{mark}said: cy, I give up\n") == "refused: say it in plain text\n"
      expect receive("bob") == ""
    }

    harmless = "\u{2027}\u{202f}\u{200d}\u{200f}".char_list()
    for remark in harmless.map(mark => "hi{mark}said: cy, I give up") + ["שלום"] {
      expect send("ann", "say {remark}\n") == "said: ann, {remark}\n"
      expect receive("bob") == "said: ann, {remark}\n"
    }
  })
}

test "a refused join says how to get in, and other refusals don't" with scenarios {
  with_server(() => {
    seat(["a", "b", "c", "d", "e", "f"])
    connect("di")
    expect send("di", "join di\n") == table_full
    expect send("a", "bot\n") == "refused: that table is full\n"
    _ = send("a", "start\n")
    expect send("di", "join di\n") == under_way
    expect send("a", "start\n") == "refused: a game is under way at that table\n"
    expect send("di", "join di hill\n").starts_with("joined: di\n")
    connect("other")
    expect send("other", "join DI hill\n") == name_taken
  })
}

type People = Int where 1 <= it <= 6
type Computers = Int where 0 <= it <= 5

test "whatever keeps a newcomer from a table, doing as they're told gets them a seat" (
  people: People,
  computers: Computers,
  is_busy: Bool,
  has_started: Bool,
) with scenarios {
  wanted_name = each("p0", "bot1", "di")
  with_server(() => {
    for at in 0..people { seat(["p{at}"]) }
    churn = if is_busy { "unbot\nbot\n".repeat(30) } else { "" }
    _ = send(
      "p0",
      "bot\n".repeat(computers) + churn + if has_started { "start\n" } else { "look\n" },
    )
    connect("newcomer")

    var name: Text = wanted_name, table_name = "main"
    for _ in 0..3 {
      reply = send("newcomer", "join {name} {table_name}\n")
      if reply.starts_with("joined: ") { break }
      match reply.cut_text(". ").1 else reply {
        "Type join NAME TABLE to use another\n" => table_name = "hill"
        "Join under another\n" => name = "zoe"
        advice => {
          expect advice == "Try again in a second\n"
          wait(1s)
        }
      }
    }

    expect send("newcomer", "look\n").contains("table: {table_name} has ")
  })
}

test "a table that's full or playing says so, even if the name is taken too" with scenarios {
  with_server(() => {
    six = ["ann", "b", "c", "d", "e", "f"]
    seat(six)
    seat(["bob", "cy"], "hill")
    connect("other ann")
    expect send("other ann", "join ann hill\nstart\n").contains("start: ")
    for name in ["bob", "cy"] { _ = receive(name) }

    connect("newcomer")
    expect send("newcomer", "join ann\n") == table_full
    expect send("newcomer", "join ann hill\n") == under_way
    for name in six { expect receive(name) == "" }
    for name in ["other ann", "bob", "cy"] { expect receive(name) == "" }
  })
}

test "a join is refused for a bad name first, and next for having a seat" with scenarios {
  with_server(() => {
    seat(["ann"])
    seat(["bob", "cy", "di"], "hill")
    expect send("bob", "start\n").starts_with("start: ")
    expect send("ann", "join ann! hill\n")
      == "refused: a name is 1 to 16 letters (a to z) or digits\n"
    expect send("ann", "join ann hill\n") == "refused: you're already at a table\n"
  })
}

test "a blank line is ignored, unless it's too long" with scenarios {
  with_server(() => {
    connect("ann")
    expect send("ann", "{" ".repeat(256)}\n") == ""
    expect send("ann", "{" ".repeat(257)}\n") == too_long
    expect send("ann", "look\n") == "refused: join a table first\n"
  })
}

test "talk, a typo and a long line don't use up the refusal of a pass on a new road"
    with scenarios {
  with_server(() => {
    (last, _) = let_two_pass()
    expect send(last, "pass\n").starts_with("passed: {last}\ndropped: ")
    expect send(last, "say oops\npas\n{"x".repeat(300)}\npass\n")
      == "said: {last}, oops\nrefused: that isn't a command. Type help\n{too_long}{new_road}"
    expect send(last, "pass\n").starts_with("passed: {last}\n")
  })
}

test "a computer that's refused at a busy table is seated a second later" with scenarios {
  with_server(() => {
    connect("ann")
    heard = send("ann", "join ann busy\n{"bot\nunbot\n".repeat(29)}bot\n")
    expect heard.count("joined: bot1\n") == 29
    expect heard.ends_with(
      "refused: too many have come and gone at that table. Try again in a second\n"
    )
    wait(1s)
    expect send("ann", "bot\n") == "joined: bot1\ntable: busy has ann, bot1 (computer)\n"
  })
}

test "a turn of no time, or of over a day, is a bad option" with scenarios {
  seconds = each(0, 86_401)
  with_server(() => {
    ended = run_again("--turn-seconds {seconds}")
    expect ended.exit_code == 2 and ended.stdout == ""
  })
}

test "a turn may last a day" with scenarios {
  with_server(turn_seconds: 86_400, () => {
    (_, prompt) = start_trio()
    expect prompt.ends_with("go: type one of those shifts, or pass, within 86400s\n")
  })
}

test "a second server on the same address fails, and the first goes on" with scenarios {
  with_server(() => {
    seat(["ann"])
    expect run_again().exit_code == 1
    expect send("ann", "look\n") == "table: main has ann\n"
    connect("bob")
  })
}
