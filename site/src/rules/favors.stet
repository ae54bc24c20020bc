// What those whose wish has been granted will do for the conductor in return.
import json { Json }
import ./cast { Need, Person }
import ./days { Day }
import ./money { Note }
import ./ties { Pair }

pub type Kind = break_note | keep_change | send_word

pub table kind_for(need: Need) -> Kind {
  :work(_) or :worker(_) => :break_note
  :husband or :wife      => :keep_change
  :company               => :send_word
}

// A kind of favor, with whatever the player has to choose for it.
pub type Request = break_note(Note) | keep_change | send_word(Person, Person)
pub Request is Json

pub fn Request.kind(self) -> Kind {
  match self {
    :break_note(_) => :break_note
    :keep_change => :keep_change
    :send_word(_, _) => :send_word
  }
}

pub data Favor { person: Person, request: Request }
pub Favor is Json

pub data Used { day: Day, favor: Favor }

// The two who were sent for, if that's what this favor was.
pub fn Used.sent_for(self) -> Pair? {
  :send_word(a, b) = @favor.request else return none
  ties.pair(a, b)
}

pub fn word_sent_on(used_favors: [Used], day: Day) -> Used? {
  used_favors.first_where(used => used.day == day and used.favor.request.kind() == :send_word)
}

// Why someone won't do a favor. The trip has refusals of its own, for the money.
pub type Objection =
  | not_earned
  | already_used
  | another_kind
  | not_aboard
  | fare_due
  | in_feud(rival: Person)
  | word_already_sent
  | no_day_left
  | named_twice
