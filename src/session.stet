// Handles one connection. Replies and news both go through the client's outbox, so they stay in
// order, and a slow client delays nobody else.
import net
import shared_state
import tasks
import server/listener
import ./command { Command }
import ./game
import ./letters { ClientId }
import ./lobby { Shared }
import ./pace { Wait }
import ./room
import ./words

const max_line_size = 256
const max_time_unseated = 10m
const welcome = "welcome: this is One Gear Higher. Type join NAME, or help"

pub const options: listener.Options = listener.Options {
  shutdown_timeout: 4s,
  files_per_connection: 0,
  // A client that doesn't read can fill the listener's buffers, as well as two outboxes: the one
  // that's being sent, and the next. The worst that was measured is 216 KB in all.
  memory_per_connection: (192 << 10) + 2 * lobby.max_outbox_size,
  limits: tasks.Limits { cpu: :per_slice(10s), memory: 2 << 20 },
}

// However the connection ends, even in a panic, its Session is dropped, and that frees the seat.
unique type Session { client: ClientId } cleanup disconnect(client)

fn disconnect(client: ClientId) {
  shared_state.change(Shared, (state, tx) => state.disconnect(edit tx, client))
}

fn tell(client: ClientId, text: Str) {
  shared_state.change(Shared, (state, tx) => state.tell(edit tx, client, text))
}

fn refuse(client: ClientId, reason: Str) { tell(client, "refused: {reason}") }

pub fn handle_connection(edit connection: listener.Connection) {
  session = Session { client: shared_state.change(Shared, (state, _) => state.connect()) }
  tell(session.client, welcome)

  // The listener's timeout counts from the last input, which may be long before a seat was lost.
  connection.idle_timeout = forever
  var deadline: MonotonicTime? = none  // for the next line
  var wait = Wait { until: Clock.monotonic() }
  var is_too_long = false  // whether the line that's arriving has been refused for its length
  loop {
    outbox = shared_state.change(Shared, (state, _) => state.take_outbox(session.client))
    connection.send(outbox.text)
    if outbox.is_last { return }

    // A player at a table may wait for the others for as long as it takes.
    is_seated = shared_state.read(Shared, state => state.is_seated(session.client))
    deadline = if is_seated { none } else { deadline else (Clock.monotonic() + max_time_unseated) }
    if Clock.monotonic() < wait.until {
      wait_for_news(edit connection, session.client, wait.until)
    } else if wait.held is some(held) {
      wait = run(session.client, held, previous_line: wait.until)
    } else {
      line =
        read_line_or_news(edit connection, session.client, deadline, edit is_too_long) else continue
      deadline = none
      if line.trim().is_empty() { continue }
      wait = run_line(session.client, line, previous_line: wait.until)
    }
  }
}

// Returns at the given time, or sooner if there's something to send.
fn wait_for_news(edit connection: listener.Connection, client: ClientId, until: MonotonicTime) {
  connection.flush()
  connection.mark_idle()
  if listener.is_draining() { fail listener.EndReason.draining }  // A backlog could take minutes.
  _ = connection.wait_for(
    lobby.output_signal(client),
    until - Clock.monotonic(),
    () => shared_state.read(Shared, state => state.has_output(client)),
  )
}

// Returns none if there's something to send before a whole line has arrived. A line that's too long
// is refused and thrown away as it arrives, and is returned as a blank one when it ends.
fn read_line_or_news(
  edit connection: listener.Connection,
  client: ClientId,
  deadline: MonotonicTime?,
  edit is_too_long: Bool,
) -> List<u8>? {
  time_left = deadline.map(at => at - Clock.monotonic()) else forever
  if time_left <= 0s { fail listener.EndReason.idle }
  connection.mark_idle()
  arrived = tasks.limit_waits(time_left, () => {
    connection.read_line_or(
      max_line_size,
      lobby.output_signal(client),
      () => shared_state.read(Shared, state => state.has_output(client)),
    )
  }) catch :too_long {
    if not is_too_long { refuse(client, "that line is over {max_line_size} bytes") }

    is_too_long = true

    // `skip_line` would hold up the news, so this leaves the line's end for a later read.
    connection.skip(connection.buffered().find_or_end('\n'))
    return none
  }

  line = try arrived
  if replace(edit is_too_long, false) { some([]) } else { line }
}

// A mistake doesn't close the connection, since a typo shouldn't cost anyone the game.
fn run_line(client: ClientId, line: [u8], previous_line: MonotonicTime) -> Wait {
  wanted = command.parse(line) catch mistake {
    refuse(client, mistake.explain())
    return Wait { until: Clock.monotonic() }
  }

  run(client, wanted, previous_line)
}

fn run(client: ClientId, wanted: Command, previous_line: MonotonicTime) -> Wait {
  shared_state.change(
    Shared,
    (state, tx) => state.run(edit tx, client, wanted, previous_line),
  ) catch e {
    reason = match e {
      game.Refusal(refusal) => words.refusal(refusal)
      lobby.Refusal(refusal) => refusal.explain()
      room.Refusal(refusal) if wanted is :join(_, _) => refusal.explain_to_newcomer()
      room.Refusal(refusal) => refusal.explain()
    }

    refuse(client, reason)
    Wait { until: Clock.monotonic() }
  }
}

// The listener calls this whenever a connection ends, unless handle_connection returned normally.
pub fn send_goodbye(socket: net.Conn, reason: listener.EndReason) {
  match reason {
    :full => _ = Net.write(socket, "bye: the server is full\n")
    :draining => _ = Net.write(socket, "bye: the server is shutting down\n")
    :idle => _ = Net.write(socket, "bye: you were silent for too long\n")
    :stopped(_) | :too_long | :closed | :aborted => {}
  }
}
