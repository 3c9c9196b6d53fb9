// What a host chooses when they open a lake.
import ./plate { Plate }

pub const min_side = 4
pub const max_side = 12
pub const max_quenches = 3

// A form shows the message that follows each `where`.
pub type Side = Int where min_side <= it <= max_side, "Choose from 4 to 12 squares."

// How many plates each player may quench in a game.
pub type Quenches = Int where 0 <= it <= max_quenches, "Choose from 0 to 3 quenches."

pub type LakeName = Text
  where not it.is_blank() and it.char_count() <= 40, "Enter a name of up to 40 characters."

// How long a player has for each cut.
pub table Pace | label: Str   | limit: Duration {
  quick        | "30 seconds" | 30s
  steady       | "2 minutes"  | 2m
  slow         | "1 day"      | 24h
}

pub data Setup { name: LakeName, width: Side, height: Side, pace: Pace, quenches: Quenches = 0 }

// The one plate that covers a new lake.
pub fn Setup.whole(self) -> Plate { Plate { left: 0, top: 0, right: @width, bottom: @height } }

// The part of a Setup that the host may change until the game starts.
pub data Settings { name: LakeName, width: Side, height: Side, pace: Pace }

// An upheaval is a change of settings that does either of these things. Guests then have to say
// again that they're ready.
pub data UpheavalReasons { has_grown: Bool = false, has_less_time: Bool = false }

pub fn Setup.settings(self) -> Settings {
  Settings { name: @name, width: @width, height: @height, pace: @pace }
}

pub fn Setup.changed_to(self, settings: Settings) -> Setup {
  Settings { name, width, height, pace } = settings
  Setup { name, width, height, pace, quenches: @quenches }
}
