// The road deck. Each road has a slope, and the gear that the bicycle starts it in.
import ./gear { Gear, Slope, Teeth }

pub table Road | title: Str     | slope: Slope | front: Teeth | rear: Teeth {
  summit_drop  | "Summit Drop"  | :downhill    | 12           | 30
  pine_run     | "Pine Run"     | :downhill    | 14           | 24
  vineyard     | "Vineyard Way" | :downhill    | 18           | 26
  mill_lane    | "Mill Lane"    | :downhill    | 20           | 20
  river_road   | "River Road"   | :downhill    | 24           | 16
  harbor_dash  | "Harbor Dash"  | :downhill    | 26           | 16
  long_drag    | "Long Drag"    | :uphill      | 30           | 12
  chapel_hill  | "Chapel Hill"  | :uphill      | 24           | 14
  orchard_rise | "Orchard Rise" | :uphill      | 26           | 18
  switchbacks  | "Switchbacks"  | :uphill      | 20           | 20
  goat_track   | "Goat Track"   | :uphill      | 16           | 24
  cobbled_wall | "Cobbled Wall" | :uphill      | 16           | 26
}

pub fn Road.start(self) -> Gear {
  claim 34 <= result.front + result.rear <= 50

  Gear { front: @front, rear: @rear }
}

// The road that the bicycle is on, and the one that comes after it.
pub data Route { road: Road, next: Road }

pub fn Road.opens_with(self, card: Teeth) -> Bool {
  gear.fault(@start(), @start().after(:front(card)), @slope) is none
    or gear.fault(@start(), @start().after(:rear(card)), @slope) is none
}

// Any card can be played by itself at the start of some road. The deck goes round, so no hand can
// be stuck for good. This is easy to break: most sets of starting gears strand the 10 or the 32.
pub spec fn opened_by(card: Teeth) -> Road {
  claim result.opens_with(card)

  Road.all.first_where(road => road.opens_with(card)) else :mill_lane
}
