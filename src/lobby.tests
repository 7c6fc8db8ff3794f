import random
import ./game { Players }
import ./gear { Teeth }
import ./road { Road }

const new_road = "refused: this is a new road. Type pass again if you mean it\n"

// Runs a command that mustn't have to wait, and returns whether it was refused.
fn Lobby.refuses(edit self, edit tx: Tx, client: ClientId, command: Command) -> Bool {
  now = Clock.monotonic()
  unread = @clients.at(client).outbox.text.size
  expect @run(edit tx, client, command, previous_line: now) == Wait { until: now }
  @clients.at(client).outbox.text[unread..].starts_with("refused: ")
}

fn Lobby.run_at_once(edit self, edit tx: Tx, client: ClientId, command: Command) {
  expect not @refuses(edit tx, client, command)
}

test "an outbox stops growing at its limit, and says why" {
  var state = Lobby { turn_time: 60s }, tx = Tx.for_test()
  client = state.connect()
  for _ in 0..1000 { state.tell(edit tx, client, "x".repeat(63)) }
  outbox = state.take_outbox(client)
  expect outbox.is_last
  expect outbox.text == "{"x".repeat(63)}\n".repeat(512) + "bye: you fell too far behind\n"
}

test "nothing is left of a game once its players have hung up" {
  var state = Lobby { turn_time: 60s }, tx = Tx.for_test()
  clients = [state.connect(), state.connect(), state.connect()]
  for client in clients {
    state.run_at_once(edit tx, client, :join("p{client}", "main"))
  }

  state.run_at_once(edit tx, clients[0], :start)
  for client in clients {
    state.disconnect(edit tx, client)
    state.disconnect(edit tx, client)  // A cleanup may run twice.
  }

  expect state.clients.is_empty() and state.rooms.is_empty()
}

test "no two games are dealt alike" {
  var state = Lobby { turn_time: 60s }, tx = Tx.for_test(), deals = Set<Text>()
  clients = [state.connect(), state.connect(), state.connect()]
  for _ in 0..200 {
    for client in clients {
      state.run_at_once(edit tx, client, :join("p{client}", "main"))
    }

    for client in clients { _ = state.take_outbox(client) }
    state.run_at_once(edit tx, clients[0], :start)
    expect deals.add(clients.map(client => state.take_outbox(client).text).join(""))
    for client in clients { state.run_at_once(edit tx, client, :leave) }
  }
}

const table_names: List<Name> = ["main", "club"]

// The tables and the clients agree on who sits where. If they didn't, ending a turn could panic,
// and the game would wait for ever.
fn Lobby.expect_seats_to_agree(self) {
  for name in table_names {
    sitters = @clients.keys_where((_, each) => each.room == name)
    expect @rooms.has(name) == not sitters.is_empty()
    found = @rooms.get(name) else continue
    for client in 0..@next_client { expect found.has_client(client) == sitters.has(client) }
  }
}

fn Lobby.run_out_turns(edit self, edit tx: Tx) {
  _ = tasks.sleep(60s)
  for name in table_names { @move_if_due(edit tx, name, Clock.monotonic()) }
}

test "whatever clients do, their seats agree, news stays at its table, and silence ends every game" (
  seed: Int,
) {
  var state = Lobby { turn_time: 60s }, tx = Tx.for_test(), rng = random.new(seed)
  var clients = List.filled_by(9, _ => state.connect())
  for _ in 0..100 {
    at = rng.below(clients.size)
    client = clients[at]
    table_before = copy state.clients.at(client).room
    roll = rng.below(22)
    command: Command = match roll {
      0 => :leave
      1..=2 => :start
      3 => :look
      4..=8 => :pass
      9..=12 => :play(:front(10 + 2 * rng.below(12)))
      13..=14 => :say("hello")
      else => :join("p{rng.below(8)}", table_names[rng.below(2)])
    }

    if rng.below(20) == 0 {
      state.disconnect(edit tx, client)
      clients[at] = state.connect()
    } else {
      _ = state.run(edit tx, client, command, Clock.monotonic())
    }

    table_name = table_before else state.clients.at(clients[at]).room
    for other in clients {
      if state.take_outbox(other).text == "" or other == client { continue }
      expect table_name is not none and state.clients.at(other).room == table_name
    }

    if rng.below(8) == 0 {
      state.run_out_turns(edit tx)
      for other in clients { _ = state.take_outbox(other) }
    }

    state.expect_seats_to_agree()
  }

  // Each of six players may miss one turn, and five of them a second.
  for _ in 0..11 { state.run_out_turns(edit tx) }
  state.expect_seats_to_agree()
  expect not state.rooms.any((_, each) => each.is_move_due(Clock.monotonic() + 24h))
}

// Has riders with the longest names pass as soon as they're let, beside a player who has finished
// if there's room. They sleep through a share of their turns, but never two in a row.
fn flood_with_passes(hands: [List<Teeth>], roads: [Road], turn_time: Duration, nap_percent: Int) {
  var state = Lobby { turn_time }, tx = Tx.for_test(), mail = Mail(), rng = random.new(1)
  names: List<Name> = List.filled_by(min(hands.size + 1, 6), at => "p{at}".pad_end(16, 'x'))
  for name in names {
    state.run_at_once(edit tx, state.connect(), :join(name, "main"))
  }

  for client in 0..names.size { _ = state.take_outbox(client) }
  room.rig(edit state.rooms.at_to_edit("main"), edit mail, game.rigged(names, hands, roads))
  state.deliver(edit tx, mail)

  var excess = List.filled(names.size, 0)  // the bytes that each was sent beyond 4 KB a second
  var napped = List.filled(names.size, false), on_turn = 0, passes = 0
  for _ in 0..1200 {
    for client, name in names {
      heard = state.take_outbox(client).text
      excess[client] = max(excess[client] - 40, 0) + heard.size
      expect excess[client] <= 24_000
      expect napped[client] or not heard.contains("{name}, who ran out of time")
      passes += heard.count("passed: {name}\n") + heard.count("{name}, who ran out of time")
      if heard.contains("go: ") {
        on_turn = client
        napped[client] = not napped[client] and rng.below(100) < nap_percent
      }
    }

    _ = tasks.sleep(10ms)
    if napped[on_turn] or state.rooms.at("main").is_move_due(Clock.monotonic()) {
      state.move_if_due(edit tx, "main", Clock.monotonic())
    } else {
      _ = state.run(edit tx, on_turn, :pass, Clock.monotonic())  // It's tried again.
    }
  }

  expect passes >= 12
}

test "riders who each hold one 32 send nobody over 24 KB and 4 KB a second" {
  hands: List<List<Teeth>> = List.filled(each(2, 5), [32])

  // The two roads that a 32 opens come together, so that one pass runs through the other ten.
  roads = Road.all.sorted_by(road => road.opens_with(32))
  (turn_time, nap_percent) = each((60s, 0), (1s, 0), (1s, 30))
  flood_with_passes(hands, roads, turn_time, nap_percent)
}

type Cards = List<Teeth> where 1 <= it.size <= 10
type Hands = List<Cards> where 2 <= it.size <= 6

test "whatever the hands, passing sends nobody over 24 KB and 4 KB a second, and costs no turn" (
  hands: Hands,
  seed: Int,
) {
  var roads = copy Road.all[..], rng = random.new(seed)
  rng.shuffle(edit roads)
  (turn_time, nap_percent) = [(60s, 0), (1s, 0), (1s, 10)][rng.below(3)]
  flood_with_passes(hands.map(cards => cards.sorted()), roads, turn_time, nap_percent)
}

test "ordinary play isn't slowed, even at five moves a second with half of them passes" (
  players: Players,
  seed: Int,
) {
  var state = Lobby { turn_time: 60s }, tx = Tx.for_test(), rng = random.new(seed)
  for at in 0..players {
    state.run_at_once(edit tx, state.connect(), :join("p{at}".pad_end(16, 'x'), "main"))
  }

  state.run_at_once(edit tx, 0, :start)
  loop {
    heard = List.filled_by(players, client => state.take_outbox(client).text)
    client = heard.find_where(text => text.contains("go: ")) else break
    shifts = heard[client].lines().filter_map(line => Text(try line.strip_prefix("shift: ")))
    _ = tasks.sleep(200ms)
    if rng.below(2) == 0 {
      state.run_at_once(edit tx, client, command.parse(shifts[0].cut_text("  ").0))
    } else if state.refuses(edit tx, client, :pass) {
      for reader in 0..players {
        expect state.take_outbox(reader).text == if reader == client { new_road } else { "" }
      }

      state.run_at_once(edit tx, client, :pass)
    }
  }

  expect not state.rooms.at("main").is_move_due(Clock.monotonic() + 24h)  // The game is over.
}

test "a backlog counts computers' plays and all passes in turn, but no look or other refusal" {
  var state = Lobby { turn_time: 60s }, tx = Tx.for_test(), mail = Mail()
  ann = state.connect()
  for command in [Command.join("ann", "main"), :bot, :bot] {
    state.run_at_once(edit tx, ann, command)
  }

  // The computers have no shift until the last two roads, so ann's passes come straight back.
  roads = Road.all.sorted_by(road => road.opens_with(32))
  hands: List<List<Teeth>> = [copy gear.sizes[1..11], [32, 32], [32, 32]]
  room.rig(
    edit state.rooms.at_to_edit("main"),
    edit mail,
    game.rigged(["ann", "bot1", "bot2"], hands, roads),
  )

  var expected = Backlog(), story = ""
  while not story.contains("played: bot") {
    state.run_at_once(edit tx, ann, :look)
    expect state.refuses(edit tx, ann, :play(:both(10, 10)))
    has_turn = state.rooms.at("main").deadline_of(ann) is not none
    if not has_turn { expect state.refuses(edit tx, ann, :pass) }
    _ = state.take_outbox(ann)

    _ = tasks.sleep(1s)
    if has_turn {
      _ = state.refuses(edit tx, ann, :pass)
    } else {
      state.move_if_due(edit tx, "main", Clock.monotonic())
    }

    heard = state.take_outbox(ann).text
    expected.add(heard.size, Clock.monotonic())
    expect state.clients.at(ann).backlog == expected
    story.add(heard)
  }

  expect story.contains(new_road)
}
