// What the studios have promised, and the room that a territory has for it.
import json { Json }
import ./departments { no_departments, RunningOrder }
import ./text_rules { Label }

// The limit is over eleven hours at 24 frames a second.
pub type Frames = Int where 1 <= it <= 1_000_000

// Prominence: how many rows of ordinary type a name is tall.
pub type TypeSize = Int where 1 <= it <= 4
pub type CardRows = Int where 1 <= it <= 100

// A territory's running time, and how fast its audience can be asked to read.
pub data Territory is Json {
  frames: Frames,                    // allotted to the whole of the credits
  min_card_frames: Frames = 72,      // the least time that a title card is held
  card_rows: CardRows = 4,           // the room on one title card
  roll_row_frames: Frames = 6,       // the time that the roll takes to move up by one row
  roll_screen_frames: Frames = 120,  // the time that a line of the roll takes to cross the screen
}

pub data Credit is Json { id: Text, name: Label, role: Label }

// What a contract says of one credit. README.md defines each term, as `edition.keeps` does.
pub type Term =
  | on_card
  | alone
  | first
  | last
  | before(Other)
  | same_card_as(Other)
  | as_long_as(Other)
  | as_large_as(Other)
  | min_frames(MinFrames)
  | min_size(MinSize)

pub Term is Json { tag = :member("kind") }

pub data Other { other: Text }  // the id of another credit
pub data MinFrames { frames: Frames }
pub data MinSize { size: TypeSize }

// The other credit that this term names.
pub fn Term.other(self) -> Str? {
  match self {
    :before(named) | :same_card_as(named) | :as_long_as(named) | :as_large_as(named) => named.other
    :on_card | :alone | :first | :last | :min_frames(_) | :min_size(_) => none
  }
}

pub data Condition { id: Text, credit: Text, term: Term }

// All that one territory's edition has to satisfy. A condition that names a credit which isn't in
// the brief asks for nothing.
pub data Brief {
  territory: Territory,
  credits: List<Credit>,
  conditions: List<Condition>,
  running_order: RunningOrder = no_departments,
}
