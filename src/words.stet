// How the game reads to a player. Every line begins with a word and a colon, for clients to go by.
// Refusals are worded in refusals.stet.
import ./command { max_line_size }
import ./game { ForcedPass, Game, View }
import ./gear { Gear, Shift, Slope, max_chain, max_jump, min_chain }
import ./road { Route }

pub const help: Text = """
  help: Be the first to empty your hand. A card is a sprocket, and a gear is front/rear.
  help: Replace one wheel or both, to go higher downhill or lower uphill. Equal won't do.
  help: A wheel may change by {max_jump} teeth at most, and the two must total {min_chain} to {max_chain}.
  help: When everyone passes in a row, the chain drops and the next road begins.
  help:   join NAME [TABLE]   sit at a table, which is main unless you name one
  help:   bot                 seat a computer rider at your table, between games
  help:   unbot               unseat the computer that was seated last
  help:   start               deal to the three to six players at your table
  help:   front N, rear N     put a card on that wheel
  help:   both FRONT REAR     put a card on each
  help:   pass                play nothing this turn
  help:   look                show the road, the gear, your hand and your shifts
  help:   say TEXT            talk to your table, in a line of {max_line_size} bytes at most
  help:   leave, quit         leave the table, or the server
  """

pub const bot_hint = "hint: type bot to add a computer rider"
pub const ready = "ready: anyone may type start"

pub fn joined(name: Str) -> Text { "joined: {name}" }

pub fn left(name: Str) -> Text { "left: {name}" }

pub fn away(name: Str, missed_turns: Int) -> Text {
  "away: {name} has missed {missed_turns} turns in a row"
}

pub fn sitter(name: Str, is_computer: Bool) -> Text {
  if is_computer { "{name} (computer)" } else { name }
}

pub fn roll_call(table_name: Str, sitters: [Text]) -> Text {
  "table: {table_name} has {sitters.join(", ")}"
}

pub fn said(name: Str, remark: Str) -> Text { "said: {name}, {remark}" }

pub fn order_of_play(dealt: Game) -> Text {
  "start: the order of play is {dealt.ranking().join(", ")}"
}

pub fn ratio(shown: Gear) -> Text { "{shown.front}/{shown.rear} ({shown.decimal()})" }

// A shift as it's typed.
pub fn shift(shown: Shift) -> Text {
  match shown {
    :front(card) => "front {card}"
    :rear(card) => "rear {card}"
    :both(front, rear) => "both {front} {rear}"
  }
}

table direction(slope: Slope) -> Str {
  :downhill => "higher"
  :uphill   => "lower"
}

pub fn route(shown: Route) -> Text {
  here = "{shown.road.title}, {shown.road.slope.name}"
  "road: {here}. Then comes {shown.next.title}, {shown.next.slope.name}"
}

pub fn played(name: Str, move: Shift, new_gear: Gear) -> Text {
  "played: {name}, {shift(move)}, for {ratio(new_gear)}"
}

pub fn passed(name: Str) -> Text { "passed: {name}" }

pub fn ran_out_of_time(name: Str) -> Text { "passed: {name}, who ran out of time" }

pub fn dropped_chain(new_route: Route) -> Text {
  "dropped: everyone has passed, and the chain comes off\n{route(new_route)}"
}

pub fn forced_passes(passes: [ForcedPass]) -> Text {
  passes
    .map(pass => {
      line = "passed: {pass.name}, who has no shift"
      if pass.new_route is some(new_route) { "{line}\n{dropped_chain(new_route)}" } else { line }
    })
    .join("\n")
}

pub fn turn(view: View) -> Text {
  "turn: {view.hand_sizes[0].0}, to go {direction(view.route.road.slope)} than {ratio(view.gear)}"
}

pub fn cards(view: View) -> Text {
  "cards: {view.hand_sizes.map(((name, size)) => "{name} {size}").join(", ")}"
}

pub fn hand(view: View) -> Text { "hand: {view.hand.map(card => "{card}").join(" ")}" }

// What the player whose turn it is gets asked.
pub fn prompt(view: View, shifts: [Shift], time_left: Duration) -> Text {
  lines = shifts.map(each => "shift: {shift(each).pad_end(10)}  {ratio(view.gear.after(each))}\n")
  question = "go: type one of those shifts, or pass, within {time_left.seconds()}s"
  "{cards(view)}\n{hand(view)}\n{lines.join("")}{question}"
}

pub fn finished(name: Str, place: Int) -> Text { "finished: {name} takes place {place}" }

pub fn ranking(ended: Game) -> Text {
  var text = ""
  for at, name in ended.ranking() {
    text.add("rank: {at + 1} {name}{if ended.abandoned.has(name) { " (left)" } else { "" }}\n")
  }

  "{text}over: type start to play again"
}
