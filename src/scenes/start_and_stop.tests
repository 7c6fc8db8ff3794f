// The server's options, and its shutdown.
import server/scenarios { checkpoint, run_command, send_sigterm }
import ../main {
  address, connect, longest_remark, receive, seat, send, start_trio, too_long, with_server,
}

with scenarios

const shutting_down = "bye: the server is shutting down\n"

// Runs another copy of the program, at the same address, until it exits.
fn run_again(options: Str = "") -> scenarios.CommandResult {
  run_command("--listen {address} {options}")
}

fn shut_down_at_once() {
  since = checkpoint()
  send_sigterm()
  expect since.exit_codes() == [0]
  expect checkpoint().at - since.at < 1000
}

test "a turn of no time, or of over a day, is a bad option" {
  seconds = each(0, 86_401)
  with_server(() => {
    ended = run_again("--turn-seconds {seconds}")
    expect ended.exit_code == 2 and ended.stdout == ""
  })
}

test "a turn may last a day" {
  with_server(turn_seconds: 86_400, () => {
    (_, prompt) = start_trio()
    expect prompt.ends_with("go: type one of those shifts, or pass, within 86400s\n")
  })
}

test "a second server on the same address fails, and the first goes on" {
  with_server(() => {
    seat(["ann"])
    expect run_again().exit_code == 1
    expect send("ann", "look\n") == "table: main has ann\n"
    connect("bob")
  })
}

test "a shutdown doesn't wait for a seated player" {
  with_server(() => {
    seat(["ann"])
    shut_down_at_once()
    expect receive("ann") == shutting_down
  })
}

test "a shutdown doesn't wait for a backlog of talk" {
  with_server(() => {
    seat(["ann"])
    _ = send("ann", "say {longest_remark}\n".repeat(100))
    shut_down_at_once()
    expect receive("ann").ends_with(shutting_down)
  })
}

test "a shutdown doesn't wait for the end of a line that's too long" {
  with_server(() => {
    seat(["ann"])
    expect send("ann", "x".repeat(300)) == too_long
    shut_down_at_once()
    expect receive("ann") == shutting_down
  })
}
