// Handles one connection. Replies and news both go through the client's outbox, so they stay in
// order, and a slow client delays nobody else.
import net
import shared_state
import tasks
import server/listener
import ./command { Command, max_line_size }
import ./letters { ClientId }
import ./lobby { Shared }
import ./pace { Wait }
import ./refusals { Reason }

const max_time_unseated = 10m
const welcome = "welcome: this is One Gear Higher. Type join NAME, or help"

pub const options: listener.Options = listener.Options {
  shutdown_timeout: 4s,
  files_per_connection: 0,
  // A client that doesn't read can fill the listener's buffers, as well as two outboxes: the one
  // that's being sent, and the next. The worst that was measured is 216 KB in all.
  memory_per_connection: (192 << 10) + 2 * lobby.max_outbox_size,
  limits: tasks.Limits { cpu: :per_slice(10s), memory: 2 << 20 },
}

// However the connection ends, even in a panic, its Session is dropped, and that frees the seat.
unique type Session { client: ClientId } cleanup disconnect(client)

fn disconnect(client: ClientId) {
  shared_state.change(Shared, (state, tx) => state.disconnect(edit tx, client))
}

fn tell(client: ClientId, text: Str) {
  shared_state.change(Shared, (state, tx) => state.tell(edit tx, client, text))
}

fn refuse(client: ClientId, reason: Reason) { tell(client, refusals.line(reason)) }

pub fn handle_connection(edit connection: listener.Connection) {
  session = Session { client: shared_state.change(Shared, (state, _) => state.connect()) }
  client = session.client
  tell(client, welcome)

  // The listener's timeout counts from the last input, which may be long before a seat was lost.
  connection.idle_timeout = forever
  var reader = LineReader { client }, wait = Wait { until: Clock.monotonic() }
  loop {
    outbox = shared_state.change(Shared, (state, _) => state.take_outbox(client))
    connection.send(outbox.text)
    if outbox.is_last { return }

    reader.update_deadline()
    if Clock.monotonic() < wait.until {
      wait_for_news(edit connection, client, wait.until)
    } else if wait.held is some(held) {
      wait = run(client, held, previous_line: wait.until)
    } else if reader.read_line(edit connection) is some(line) and not line.trim().is_empty() {
      wait = run_line(client, line, previous_line: wait.until)
    }
  }
}

// Returns at the given time, or sooner if there's something to send.
fn wait_for_news(edit connection: listener.Connection, client: ClientId, until: MonotonicTime) {
  connection.flush()
  connection.mark_idle()
  if listener.is_draining() { fail listener.EndReason.draining }  // A backlog could take minutes.
  _ = connection.wait_for(
    lobby.output_signal(client),
    until - Clock.monotonic(),
    () => has_news(client),
  )
}

fn has_news(client: ClientId) -> Bool {
  shared_state.read(Shared, state => state.has_output(client))
}

type LineReader {
  client: ClientId,
  deadline: MonotonicTime? = none,  // for the end of the next line
  is_discarding: Bool = false,  // whether the line that's arriving has been refused for its length
}

// A player at a table may wait for the others for as long as it takes. Anyone else's time counts
// from their last whole line, or from losing their seat.
fn LineReader.update_deadline(edit self) {
  is_seated = shared_state.read(Shared, state => state.is_seated(@client))
  @deadline = if is_seated { none } else { @deadline else (Clock.monotonic() + max_time_unseated) }
}

// Returns none if there's something to send before a whole line has arrived, or if the line is too
// long. Such a line is refused once, and thrown away as it arrives.
fn LineReader.read_line(edit self, edit connection: listener.Connection) -> List<u8>? {
  time_left = @deadline.map(at => at - Clock.monotonic()) else forever
  if time_left <= 0s { fail listener.EndReason.idle }
  connection.mark_idle()
  arrived = tasks.limit_waits(time_left, () => {
    connection.read_line_or(max_line_size, lobby.output_signal(@client), () => has_news(@client))
  }) catch :too_long {
    if not @is_discarding { refuse(@client, :long_line) }
    @is_discarding = true

    // `skip_line` would hold up the news, so this leaves the line's end for a later read.
    connection.skip(connection.buffered().find_or_end('\n'))
    return none
  }

  line = try arrived
  @deadline = none
  if replace(edit @is_discarding, false) { none } else { line }
}

// A mistake doesn't close the connection, since a typo shouldn't cost anyone the game.
fn run_line(client: ClientId, line: [u8], previous_line: MonotonicTime) -> Wait {
  wanted = command.parse(line) catch mistake {
    refuse(client, :mistake(mistake))
    return Wait { until: Clock.monotonic() }
  }

  run(client, wanted, previous_line)
}

fn run(client: ClientId, wanted: Command, previous_line: MonotonicTime) -> Wait {
  shared_state.change(Shared, (state, tx) => state.run(edit tx, client, wanted, previous_line))
}

// The listener calls this whenever a connection ends, unless handle_connection returned normally.
pub fn send_goodbye(socket: net.Conn, reason: listener.EndReason) {
  match reason {
    :full => _ = Net.write(socket, "bye: the server is full\n")
    :draining => _ = Net.write(socket, "bye: the server is shutting down\n")
    :idle => _ = Net.write(socket, "bye: you were silent for too long\n")
    :stopped(_) | :too_long | :closed | :aborted => {}
  }
}
