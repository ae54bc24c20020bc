// The evening's accounts, which explain the money in hand in two ways.
import fields
import ./money { Note }
import ./trip { Trip }

// What happened to the notes of one value.
pub data Line {
  note: Int,
  float: Int,
  collected: Int,
  paid_out: Int,
  shared: Int,
  swapped_out: Int,
  swapped_in: Int,
  in_hand: Int,
}

pub Line is fields.Fields

pub fn line_for(trip: Trip, note: Note) -> Line {
  claim result.float
      + result.collected
      - result.paid_out
      - result.shared
      - result.swapped_out
      + result.swapped_in
    == result.in_hand
  claim result.in_hand == trip.till.hand.count(note)

  till = trip.till
  Line {
    note: note.value,
    float: till.float.count(note),
    collected: till.collected.count(note),
    paid_out: till.paid_out.count(note),
    shared: till.shared.count(note),
    swapped_out: till.swapped_out.count(note),
    swapped_in: till.swapped_in.count(note),
    in_hand: till.hand.count(note),
  }
}

// Whose money is in the hand. `owed_before` and `owed_now` cover the passengers who have paid
// today.
pub data Balance { float: Int, fares: Int, gifts: Int, owed_before: Int, owed_now: Int }

pub fn balance(trip: Trip) -> Balance {
  claim result.float + result.fares + result.gifts + result.owed_now - result.owed_before
    == trip.till.hand.value()
  claim result.gifts == trip.seats.sum(seat => seat.gift)

  var fares = 0, gifts = 0, owed_before = 0, owed_now = 0
  for at, seat in trip.seats {
    invariant gifts == trip.seats[..at].sum(it => it.gift)
    invariant fares + gifts + owed_now - owed_before
      == trip.seats[..at].sum(it => if it.has_paid { it.ticket.offer.value() } else { 0 })
        - trip.seats[..at].sum(it => it.received)
        - trip.seats[..at].sum(it => it.shared_amount())

    if not seat.has_paid { continue }
    fares += seat.ticket.fare
    gifts += seat.gift
    owed_before += seat.ticket.old_debt
    owed_now += seat.owed()
  }

  Balance { float: trip.till.float.value(), fares, gifts, owed_before, owed_now }
}
