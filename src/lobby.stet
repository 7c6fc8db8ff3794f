// The state that all connections share: the tables, who sits where, and what each client has yet to
// be sent. A change runs on a draft, so if it panics, the state stays as it was.
part lobby/spec

import shared_state { SharedState, Table, Tx, Visitor }
import tasks
import ./command { Command, Name, Remark }
import ./game
import ./letters { ClientId, Mail, text_for }
import ./pace { Backlog, Wait }
import ./refusals { Reason }
import ./room { Room }
import ./words

pub const max_outbox_size = 32 << 10  // A client that falls further behind is disconnected.
const too_far_behind = "bye: you fell too far behind\n"
const output_added = tasks.Notify.new()

pub shared port Shared = SharedState<Lobby>

pub type Refusal = already_seated | not_seated

// What a client has yet to be sent. If `is_last` is set, its connection ends after that.
pub data Outbox { text: Text = "", is_last: Bool = false }

data Client { room: Name? = none, outbox: Outbox = Outbox {}, backlog: Backlog = Backlog() }

// A table lasts only while a person sits at it, so the listener's limit on connections bounds both.
pub type Lobby {
  turn_time: Duration,
  clients: Table<ClientId, Client> = Table(),
  rooms: Table<Name, Room> = Table(),
  next_client: ClientId = 0,
}
  claim every client: ClientId { client < @next_client or not @clients.has(client) }
  // No table outlasts its people, since one that isn't empty has a person.
  claim every name: Name {
    if @rooms.get(name) is some(seating) { not seating.is_empty() }
  }
  // The lobby and each table agree on who sits there.
  claim every client: ClientId {
    every name: Name {
      (@clients.get(client) is some(found) and found.room == name)
        == (@rooms.get(name) is some(seating) and seating.has_client(client))
    }
  }

fn Lobby.visit_tables(edit self, edit visitor: Visitor) {
  @clients.visit(edit visitor)
  @rooms.visit(edit visitor)
}

pub fn new(turn_time: Duration) -> SharedState<Lobby> {
  shared_state.new(Lobby { turn_time }, Lobby.visit_tables)
}

pub fn output_signal(client: ClientId) -> tasks.Notify { output_added.derive(client) }

pub fn Lobby.has_output(self, client: ClientId) -> Bool { @clients.at(client).outbox.text != "" }

pub fn Lobby.is_seated(self, client: ClientId) -> Bool { @clients.at(client).room is not none }

pub fn Lobby.take_outbox(edit self, client: ClientId) -> Outbox {
  // The client gets all of their own outbox, once, and nobody else's is touched.
  claim result == (old @clients).at(client).outbox and @clients.at(client).outbox == Outbox {}
  claim every other: ClientId {
    other == client or @clients.get(other) == (old @clients).get(other)
  }

  replace(edit @clients.at_to_edit(client).outbox, Outbox {})
}

fn Lobby.deliver(edit self, edit tx: Tx, mail: Mail) {
  // Each client gets their own letters, in order, and nobody else's.
  claim every reader: ClientId {
    if (old @clients).get(reader) is some(was) {
      @clients.get(reader) is some(after)
        and after.backlog == was.backlog
        and after.outbox.has_gained(was.outbox, text_for(mail.letters(), reader))
    }
  }

  for at, (client, text) in mail.letters() {
    invariant every reader: ClientId {
      if (old @clients).get(reader) is some(was) {
        @clients.get(reader) is some(after)
          and after.backlog == was.backlog
          and after.outbox.has_gained(was.outbox, text_for(mail.letters()[..at], reader))
      }
    }

    edit outbox = @clients.at_to_edit(client).outbox
    if outbox.is_last { continue }
    outbox.is_last = outbox.text.size + text.size > max_outbox_size
    outbox.text.add(if outbox.is_last { too_far_behind } else { text })
    tx.wake_all(output_signal(client))
  }
}

pub fn Lobby.tell(edit self, edit tx: Tx, client: ClientId, text: Str) {
  var mail = Mail()
  mail.tell(client, text)
  @deliver(edit tx, mail)
}

pub fn Lobby.connect(edit self) -> ClientId {
  client = @next_client
  @next_client += 1
  @clients.put(client, Client {})
  client
}

// This is a cleanup, so it has to be safe to repeat.
pub fn Lobby.disconnect(edit self, edit tx: Tx, client: ClientId) {
  if not @clients.has(client) { return }
  var mail = Mail()
  @unseat(edit mail, client)
  @deliver(edit tx, mail)
  @clients.remove(client)
}

fn Lobby.unseat(edit self, edit mail: Mail, client: ClientId) {
  claim @clients.get(client) is some(found) and found.room is none

  name = @clients.at_to_edit(client).room.take() else return
  @rooms.at_to_edit(name).leave(edit mail, client, Clock.monotonic())
  if @rooms.at(name).is_empty() { @rooms.remove(name) }
}

fn Lobby.room_of(edit self, client: ClientId) -> edit Room fails Refusal {
  name = @clients.at(client).room else fail Refusal.not_seated
  @rooms.at_to_edit(name)
}

// Runs a command, unless it has to wait first, and returns the client's next wait. `previous_line`
// is when their last one ended. pace.stet says what waits, and why.
pub fn Lobby.run(
  edit self,
  edit tx: Tx,
  client: ClientId,
  command: Command,
  previous_line: MonotonicTime,
) -> Wait {
  // Talk reaches just those at the speaker's table, as one line, and changes no table or seat.
  claim if command is :say(remark) and (old @clients).has(client) {
    @has_same_tables(old self) and every reader: ClientId {
      if (old @clients).get(reader) is some(was) {
        @clients.get(reader) is some(after)
          and after.room == was.room
          and after.backlog == was.backlog
          and after.outbox.has_gained(was.outbox, (old self).talk_for(reader, client, remark))
      }
    }
  }

  // Whoever could guess the seed would know every hand.
  claim before Room.start(_, _, seed, _) {
    last Random.below(choices) returned drawn and drawn == seed and choices > 1 << 62
  }

  now = Clock.monotonic()
  pass_at = if command is :pass { @pass_allowed_at(client) } else { none }
  if pass_at is some(until) and now < until { return Wait { until, held: command } }

  mail = @answer(client, command, now)
  if pass_at is not none { @count_turn_news(mail, now) }
  @deliver(edit tx, mail)
  if command is :quit { @clients.at_to_edit(client).outbox.is_last = true }

  if command is :say(remark) and @clients.at(client).room is some(name) {
    edit allowance = @rooms.at_to_edit(name).talk_allowance
    return Wait { until: allowance.next_line_at(remark, previous_line, now) }
  }

  Wait { until: now }
}

// Obeys a command or refuses it. A refusal doesn't fail the change, which would undo it, since a
// table has to remember that it has refused a pass on a new road.
fn Lobby.answer(edit self, client: ClientId, command: Command, now: MonotonicTime) -> Mail {
  claim if command is :say(remark) and (old @clients).has(client) {
    (every name: Name { identical(@rooms.get(name), (old @rooms).get(name)) })
      and identical(@clients, old @clients)
      and every reader: ClientId {
        text_for(result.letters(), reader) == (old self).talk_for(reader, client, remark)
      }
  }

  claim if Room.pass failed room.Refusal(:new_road) {
    result.has_gained(Mail(), client, "refused: this is a new road. Type pass again if you mean it")
  }

  var mail = Mail()
  @obey(edit mail, client, command, now) catch e {
    reason: Reason = match e {
      Refusal(refusal) => :lobby(refusal)
      room.Refusal(refusal) if command is :join(_, _) => :join(refusal)
      room.Refusal(refusal) => :room(refusal)
      game.Refusal(refusal) => :game(refusal)
    }

    mail.tell(client, refusals.line(reason))
  }

  mail
}

fn Lobby.obey(edit self, edit mail: Mail, client: ClientId, command: Command, now: MonotonicTime) {
  claim if fails Refusal(reason) {
    reason == if (old self).is_seated(client) { :already_seated } else { :not_seated }
  }

  claim if command is :say(_) { succeeds == (old self).is_seated(client) }

  match command {
    :join(player, name) => {
      if @is_seated(client) { fail Refusal.already_seated }
      @rooms.get_or_insert(name, Room(name, @turn_time, now)).join(edit mail, client, player, now)
      @clients.at_to_edit(client).room = name
    }
    :bot => @room_of(client).add_computer(edit mail, now)
    :unbot => @room_of(client).remove_computer(edit mail)
    :start => @room_of(client).start(edit mail, seed: Random.below(Int.max_value()), now)
    :play(shift) => @room_of(client).play(edit mail, client, shift, now)
    :pass => @room_of(client).pass(edit mail, client, now)
    :look => @room_of(client).look(edit mail, client, now)
    :say(remark) => @room_of(client).say(edit mail, client, remark)
    :leave => {
      if not @is_seated(client) { fail Refusal.not_seated }
      @unseat(edit mail, client)
    }
    :help => mail.tell(client, words.help)
    :quit => mail.tell(client, "bye: thanks for riding")
  }
}

// This is none out of turn, when a pass is refused at once.
fn Lobby.pass_allowed_at(self, client: ClientId) -> MonotonicTime? {
  seating = @rooms.at(try @clients.at(client).room)
  turn_ends = try seating.deadline_of(client)
  pace.pass_allowed_at(seating.people().map(person => @clients.at(person).backlog), turn_ends)
}

// Counts what came of a pass, a late turn or a computer's play. Only the first can be made to wait.
fn Lobby.count_turn_news(edit self, mail: Mail, now: MonotonicTime) {
  for (client, size) in mail.sizes() { @clients.at_to_edit(client).backlog.add(size, now) }
}

fn Lobby.move_if_due(edit self, edit tx: Tx, name: Name, now: MonotonicTime) {
  edit seating = @rooms.get_to_edit(name) else return  // Everyone may have left since it was found.
  var mail = Mail()
  if seating.move_if_due(edit mail, now) is some(absent) { @unseat(edit mail, absent) }
  @count_turn_news(mail, now)
  @deliver(edit tx, mail)
}

// Plays for the computers, and passes for people whose time has run out. This isn't left to a
// player's own task, which may be stuck writing to a client that doesn't read.
pub fn keep_time() {
  tasks.all(
    () => make_due_moves_every(1s, Room.is_move_due),
    // A whole second's plays in one batch would make the computers late on a busy server.
    () => make_due_moves_every(100ms, Room.is_computer_due),
  )
}

fn make_due_moves_every(period: Duration, is_due: pure fn(Room, MonotonicTime) -> Bool) {
  while tasks.sleep(period) is :woke {
    now = Clock.monotonic()
    due_tables =
      shared_state.read(Shared, state => state.rooms.keys_where((_, each) => is_due(each, now)))
    for name in due_tables {
      tasks.isolated(() => {
        // The clock is read again, so that the time spent on other tables isn't taken from a turn.
        shared_state.change(Shared, (state, tx) => {
          state.move_if_due(edit tx, name, Clock.monotonic())
        })
      }) catch why {
        Log.line("couldn't end a turn at table {name}: {why}")
      }
    }
  }
}
