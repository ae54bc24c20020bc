// Works out how to join a group whose change is more than one note, by first paying off the odd
// part. This only proposes a plan. The trip checks each step of it.
import json { Json }
import ./cast { Person }
import ./money { Note, Wad }
import ./trip { Seat, Trip }

const smallest_part = Note.hundred.value

pub data Payment { person: Person, notes: Wad }
pub Payment is Json

pub data Plan { people: List<Person>, top_ups: List<Payment>, note: Note }
pub Plan is Json

// Shares the largest note that it can, since that leaves the least to pay in small ones.
pub fn plan_for(group: [Seat], hand: Wad) -> Plan? {
  total = group.sum(seat => seat.owed())
  for note in Note.all.reversed() {
    if hand.count(note) == 0 { continue }
    for way in hand.minus(Wad.single(note)).ways_to_make(total - note.value) {
      top_ups = deal_out(way, group.sorted_by(seat => -seat.owed())) else continue
      return Plan { people: group.map(seat => seat.ticket.person), top_ups, note }
    }
  }

  none
}

// Divides all of these notes among the group, with as much as possible to the first. Everyone has
// to be left with a part of the shared note, or they'd have no reason to go along.
fn deal_out(notes: Wad, group: [Seat]) -> List<Payment>? {
  if notes.value() == 0 { return some([]) }
  if notes.value() > group.sum(seat => seat.owed() - smallest_part) { return none }

  seat = group[0]
  for parts in reverse 0..seat.owed() / smallest_part {
    for way in notes.ways_to_make(parts * smallest_part) {
      others = deal_out(notes.minus(way), group[1..]) else continue
      if parts == 0 { return others }
      return [Payment { person: seat.ticket.person, notes: way }] + others
    }
  }

  none
}

// Returns the trip as it is once the whole plan has been carried out.
pub fn Plan.applied_to(self, take trip: Trip) -> Trip {
  claim succeeds == @is_proper(old trip)
  claim if @top_ups.is_empty() { succeeds == (old trip).may_join(@people, @note) }
  claim if succeeds { result.has_joined(old trip, @people, @note) }
  claim if succeeds { have_received(result, old trip, @top_ups) }

  var paid = after_payments(trip, @top_ups)
  paid.join(@people, @note)
  paid
}

// A plan has to be accepted just when its top-ups can be paid, and the join is proper after that.
pub spec fn Plan.is_proper(self, trip: Trip) -> Bool {
  after_payments(trip, @top_ups) returns paid and paid.may_join(@people, @note)
}

fn after_payments(take trip: Trip, payments: [Payment]) -> Trip {
  claim succeeds == may_pay_all(old trip, payments)
  claim if succeeds and payments.is_empty() { identical(result, old trip) }
  claim if succeeds { have_been_paid(result, old trip, payments) }

  for done, payment in payments {
    invariant done > 0 or identical(trip, old trip)
    invariant may_pay_all(old trip, payments[..done])
    invariant have_been_paid(trip, old trip, payments[..done])

    trip.give(payment.person, payment.notes)
  }

  trip
}

// Each payment is from notes that are still in hand, to someone aboard who's still owed that much.
spec fn may_pay_all(trip: Trip, payments: [Payment]) -> Bool {
  every at, payment in payments {
    is_in_hand = every note: Note {
      notes_in(payments[..at], note) + payment.notes.count(note) <= trip.till.hand.count(note)
    }

    is_in_hand and any seat in trip.seats {
      still_owed = seat.owed() - paid_to(seat.ticket.person, payments[..at])
      seat.ticket.person == payment.person
        and seat.is_aboard_at(trip.stop)
        and still_owed > 0
        and payment.notes.value() <= still_owed
    }
  }
}

// Says that these notes have gone from the hand to these people, and that nobody has moved.
spec fn have_been_paid(after: Trip, before: Trip, payments: [Payment]) -> Bool {
  after.has_stood_still(before)
    and after.shared_notes == before.shared_notes
    and have_received(after, before, payments)
    and (every at, seat in before.seats {
      after.seats[at].has_paid == seat.has_paid
        and after.seats[at].share == seat.share
        and after.seats[at].gift == seat.gift
    })
    and every note: Note {
      after.till.hand.count(note) == before.till.hand.count(note) - notes_in(payments, note)
    }
}

pub spec fn have_received(after: Trip, before: Trip, payments: [Payment]) -> Bool {
  every at, seat in before.seats {
    after.seats[at].received == seat.received + paid_to(seat.ticket.person, payments)
  }
}

spec fn notes_in(payments: [Payment], note: Note) -> Int {
  payments.sum(payment => payment.notes.count(note))
}

spec fn paid_to(person: Person, payments: [Payment]) -> Int {
  payments.sum(payment => if payment.person == person { payment.notes.value() } else { 0 })
}
