// Works out how to join a group whose change is more than one note, by first paying off the odd
// part. This only proposes a plan. The trip checks each step of it.
import json { Json }
import ./cast { Person }
import ./money { Note, Wad }
import ./trip { Seat, Trip }

const smallest_part = Note.hundred.value

pub data Payment { person: Person, notes: Wad }
pub Payment is Json

pub data Plan { people: List<Person>, top_ups: List<Payment>, note: Note }
pub Plan is Json

// Shares the largest note that it can, since that leaves the least to pay in small ones.
pub fn plan_for(group: [Seat], hand: Wad) -> Plan? {
  total = group.sum(seat => seat.owed())
  for note in Note.all.reversed() {
    if hand.count(note) == 0 { continue }
    for way in hand.minus(Wad.single(note)).ways_to_make(total - note.value) {
      top_ups = deal_out(way, group.sorted_by(seat => -seat.owed())) else continue
      return Plan { people: group.map(seat => seat.ticket.person), top_ups, note }
    }
  }

  none
}

// Divides all of these notes among the group, with as much as possible to the first. Everyone has
// to be left with a part of the shared note, or they'd have no reason to go along.
fn deal_out(notes: Wad, group: [Seat]) -> List<Payment>? {
  if notes.value() == 0 { return some([]) }
  if notes.value() > group.sum(seat => seat.owed() - smallest_part) { return none }

  seat = group[0]
  for parts in reverse 0..seat.owed() / smallest_part {
    for way in notes.ways_to_make(parts * smallest_part) {
      others = deal_out(notes.minus(way), group[1..]) else continue
      if parts == 0 { return others }
      return [Payment { person: seat.ticket.person, notes: way }] + others
    }
  }

  none
}

// Returns the trip as it is once the whole plan has been carried out.
pub fn Plan.applied_to(self, take trip: Trip) -> Trip {
  claim if @top_ups.is_empty() { succeeds == (old trip).may_join(@people, @note) }
  claim if succeeds { result.has_joined(old trip, @people, @note) }
  claim if succeeds {
    every at, seat in old trip.seats {
      result.seats[at].received == seat.received + paid_to(seat.ticket.person, @top_ups)
    }
  }

  for done, payment in @top_ups {
    invariant done > 0 or identical(trip, old trip)
    invariant trip.has_stood_still(old trip) and trip.shared_notes == old trip.shared_notes
    invariant every at, seat in old trip.seats {
      trip.seats[at].has_paid == seat.has_paid
        and trip.seats[at].share == seat.share
        and trip.seats[at].received == seat.received + paid_to(seat.ticket.person, @top_ups[..done])
    }

    trip.give(payment.person, payment.notes)
  }

  trip.join(@people, @note)
  trip
}

spec fn paid_to(person: Person, payments: [Payment]) -> Int {
  payments.sum(payment => if payment.person == person { payment.notes.value() } else { 0 })
}
