// What those whose wish has been granted will do for the conductor in return.
import json { Json }
import ./cast { Need, Person }
import ./days { Day }
import ./money { Note }

pub type Kind = break_note | keep_change | send_word

pub table kind_for(need: Need) -> Kind {
  :work(_) or :worker(_) => :break_note
  :husband or :wife      => :keep_change
  :company               => :send_word
}

// A kind of favor, with whatever the player has to choose for it.
pub type Request = break_note(Note) | keep_change
pub Request is Json

pub fn Request.kind(self) -> Kind {
  match self {
    :break_note(_) => :break_note
    :keep_change => :keep_change
  }
}

pub data Favor { person: Person, request: Request }
pub Favor is Json

pub data Used { day: Day, favor: Favor }

// Why someone won't do a favor. The trip has refusals of its own, for the money.
pub type Objection =
  | not_earned
  | already_used
  | another_kind
  | not_aboard
  | fare_due
  | in_feud(rival: Person)
