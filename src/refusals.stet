// Every reason for refusing a player's line, and how it reads.
import ./command { Mistake, max_line_size }
import ./game
import ./gear { max_chain, max_jump, min_chain }
import ./lobby
import ./room

pub type Reason =
  | long_line
  | mistake(Mistake)
  | lobby(lobby.Refusal)
  | room(room.Refusal)
  | join(room.Refusal)
  | game(game.Refusal)

pub fn line(reason: Reason) -> Text { "refused: {explain(reason)}" }

fn explain(reason: Reason) -> Text {
  match reason {
    :long_line => "that line is over {max_line_size} bytes"
    :mistake(mistake) => explain_mistake(mistake)
    :lobby(:already_seated) => "you're already at a table"
    :lobby(:not_seated) => "join a table first"
    :room(refusal) => explain_room(refusal)
    :join(refusal) => explain_join(refusal)
    :game(refusal) => explain_game(refusal)
  }
}

table explain_mistake(mistake: Mistake) -> Str {
  :unknown_command => "that isn't a command. Type help"
  :bad_name        => "a name is 1 to 16 letters (a to z) or digits"
  :bad_card        => "a card is an even number of teeth, from 10 to 32"
  :nothing_to_say  => "there is nothing to say"
  :not_plain_text  => "say it in plain text"
}

table explain_room(refusal: room.Refusal) -> Str {
  :name_taken      => "someone at that table has that name"
  :table_full      => "that table is full"
  :too_busy        => "too many have come and gone at that table. Try again in a second"
  :too_few_players => "a game needs at least three players"
  :game_running    => "a game is under way at that table"
  :no_game         => "no game is under way"
  :no_computer     => "there is no computer at this table"
  :new_road        => "this is a new road. Type pass again if you mean it"
}

// Someone whose join is refused is also told another way in.
fn explain_join(refusal: room.Refusal) -> Text {
  why = explain_room(refusal)
  match refusal {
    :table_full | :game_running => "{why}. Type join NAME TABLE to use another"
    :name_taken => "{why}. Join under another"
    :too_busy | :too_few_players | :no_game | :no_computer | :new_road => why
  }
}

fn explain_game(refusal: game.Refusal) -> Text {
  match refusal {
    :not_your_turn => "it isn't your turn"
    :not_in_hand => "that isn't in your hand"
    :illegal(:jump_too_far) => "the chain can't hop more than {max_jump} teeth on a wheel"
    :illegal(:chain_too_tight) => "the chain doesn't reach round more than {max_chain} teeth in all"
    :illegal(:chain_too_slack) => "the chain sags on fewer than {min_chain} teeth in all"
    :illegal(:same_ratio) => "that's the same ratio, so it doesn't beat the gear"
    :illegal(:wrong_way) => "the gear has to go higher downhill, and lower uphill"
  }
}
