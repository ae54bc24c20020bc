// What the passengers make of the conductor, which adds up to a good name or a bad one.
import ./cast { Person, Temper }
import ./days { Day }
import ./meeting { Stage }
import ./money { Wad }
import ./route { Stop }
import ./trip { Seat, Trip }

pub table Deed    | label: Str                 | points: Int {
  paid_properly   | "Paid properly"            | 2
  made_to_share   | "Cross at sharing"         | -1
  kept_waiting    | "Waited too long"          | -1
  left_unpaid     | "Left without change"      | -4
  good_news       | "Good news"                | 3
  started_quarrel | "Blames you for a quarrel" | -1
  started_feud    | "Blames you for a feud"    | -3
}

pub data Remark { day: Day, person: Person, deed: Deed }

// What this passenger would hold for or against the conductor if the bus drove on to `next` now.
pub fn deed_on_reaching(seat: Seat, next: Stop) -> Deed? {
  spec is_leaving = seat.ticket.to == next
  spec stops_ridden = Int(next) - Int(seat.ticket.from)
  claim (result == :kept_waiting)
    == (not is_leaving
      and seat.owed() > 0
      and stops_ridden > stops_borne(seat.ticket.person.temper))
  claim (result == :left_unpaid) == (is_leaving and seat.owed() > 0)
  claim (result == :made_to_share)
    == (is_leaving
      and seat.owed() <= 0
      and seat.share is not none
      and seat.ticket.person.temper is :proud | :fiery)
  claim (result == :paid_properly)
    == (is_leaving
      and seat.owed() <= 0
      and seat.share is none
      and (seat.received > 0 or seat.gift > 0))
  claim result is none | some(:kept_waiting | :left_unpaid | :made_to_share | :paid_properly)

  if seat.ticket.to != next {
    return if seat.owed() > 0 and is_out_of_patience(seat, next) { :kept_waiting } else { none }
  }

  if seat.owed() > 0 { return :left_unpaid }
  if seat.share is not none {
    return if seat.ticket.person.temper.minds_sharing { :made_to_share } else { none }
  }

  if seat.received > 0 or seat.gift > 0 { :paid_properly } else { none }
}

// Whether, by this stop, the passenger has ridden further than they will without their change.
pub fn is_out_of_patience(seat: Seat, stop: Stop) -> Bool {
  Int(stop) - Int(seat.ticket.from) > seat.ticket.person.temper.patience
}

// How many stops each temperament rides without its change, and says nothing. This is the rule in
// README.md, written out apart from the cast's table so that it checks that table.
spec fn stops_borne(temper: Temper) -> Int {
  match temper {
    :proud | :fiery => 0
    :chatty => 1
    :gentle | :shy => 2
  }
}

pub fn remarks_on_driving(day: Day, trip: Trip) -> List<Remark> {
  next = trip.stop.next() else return []
  trip.aboard().filter_map(seat => deed_on_reaching(seat, next)
    .map(deed => Remark { day, person: seat.ticket.person, deed }))
}

pub table deed_behind(news: Stage) -> Deed? {
  :friends or :hired or :engaged => :good_news
  :quarrel                       => :started_quarrel
  :feud                          => :started_feud
  else                           => none
}

pub const points_per_spared_note = 10
pub const most_spared_notes = 3

// The akara seller at Ojota spares ₦100 notes for a conductor who's well spoken of.
pub fn spared_notes(good_name: Int) -> Wad {
  Wad { hundreds: (good_name / points_per_spared_note).clamp(0, most_spared_notes) }
}
