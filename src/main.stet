// one-gear-higher --listen HOST:PORT [--turn-seconds N]
//
// Serves One Gear Higher, a shedding card game, to players with a plain line-by-line client.

import cli
import net
import tasks
import server/listener
import ./game { Game }
import ./hand { Hand }
import ./letters { Mail }
import ./lobby { Lobby, Shared }
import ./room { Room }
import ./session

// Only these methods of Game can read cards, and privacy.stet proves what each gives away.
claim never uses Hand.cards except [Game.view, Game.shifts, Game.play]

// Only these functions can call those, and their claims say who is told.
claim never uses Game.view except [Room.show, Room.prompt]
claim never uses Game.shifts except [Room.prompt, Game.pass_while_stuck, Game.computer_shift]
claim never uses Game.pass_while_stuck except [Room.advance, Game.play_out]
claim never uses Game.computer_shift except [Room.move_computer, Game.play_out]
claim never uses Game.play except [Room.play, Room.move_computer, Game.play_out]
claim never uses Game.play_out except [Room.advance]

// A letter is only read to put it in the outbox that it's addressed to.
claim never uses Mail.letters except [Lobby.deliver]

// Even its size depends on a hand, so that's only read to slow passes down.
claim never uses Mail.sizes except [Lobby.count_turn_news]

type TurnSeconds = Int where 1 <= it <= 86_400

data Options is cli.Cli {
  listen: net.Address,             // where players connect
  turn_seconds: TurnSeconds = 60,  // how long a player has for a turn
}

// The exit code is 2 for a bad option, and 1 for any other failure.
fn main() {
  Options { listen: address, turn_seconds } = cli.read<Options>("one-gear-higher")
  with Shared = lobby.new(Duration.from_seconds(turn_seconds)) {
    has_listened = listener.serve(
      address.host,
      address.port,
      session.options,
      port => Console.line("listening on {address.line_with_port(port)}"),
      connection => session.handle_connection(edit connection),
      session.send_goodbye,
      background: lobby.keep_time,
    )
    if not has_listened { tasks.quit(1) }
  }
}
