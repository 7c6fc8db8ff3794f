test explain_game {
  :not_your_turn             => "it isn't your turn"
  :not_in_hand               => "that isn't in your hand"
  :illegal(:jump_too_far)    => "the chain can't hop more than 6 teeth on a wheel"
  :illegal(:chain_too_tight) => "the chain doesn't reach round more than 50 teeth in all"
  :illegal(:chain_too_slack) => "the chain sags on fewer than 34 teeth in all"
  :illegal(:same_ratio)      => "that's the same ratio, so it doesn't beat the gear"
  :illegal(:wrong_way)       => "the gear has to go higher downhill, and lower uphill"
}
