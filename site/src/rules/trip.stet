// One run of the bus, from Ojota to CMS. Every note that changes hands goes through this file, and
// the claims on Trip hold after each step.
import ./cast { Person }
import ./money { Count, Note, Wad }
import ./route { Stop }
import ./till { Till }

pub type Refusal =
  | not_aboard
  | fare_already_paid
  | fares_uncollected
  | nothing_owed
  | too_much
  | notes_not_in_hand
  | too_few
  | different_stops
  | wrong_sum
  | too_small_to_break
  | end_of_the_line

// A passenger's journey. `old_debt` is change that they never got on an earlier day.
pub data Ticket {
  person: Person,
  from: Stop,
  to: Stop,
  fare: Count,
  offer: Wad,
  old_debt: Count = 0,
} where from.is_before(to) and fare <= offer.value()

// All the change that the passenger has coming, once their fare has been taken.
pub fn Ticket.change(self) -> Int { @offer.value() - @fare + @old_debt }

// A passenger's part of a shared note. `group` is that note's place in `Trip.shared_notes`.
pub data Share { group: Int, amount: Count }

// `gift` is change that the passenger has told the conductor to keep.
pub data Seat {
  ticket: Ticket,
  has_paid: Bool = false,
  received: Count = 0,
  share: Share? = none,
  gift: Count = 0,
}

pub fn Seat.owed(self) -> Int {
  if @has_paid { @ticket.change() - @received - @shared_amount() - @gift } else { 0 }
}

// The other claims go by `owed`, so this spells it out in the ticket's own figures.
pub proof fn what_is_owed(seat: Seat) {
  spec given = seat.ticket.offer.value() + seat.ticket.old_debt
  spec got = seat.ticket.fare + seat.received + (seat.share?.amount else 0)
  claim seat.owed() == (if seat.has_paid { given - got - seat.gift } else { 0 })
}

pub fn Seat.shared_amount(self) -> Int { @share?.amount else 0 }

pub fn Seat.is_in_group(self, group: Int) -> Bool { @share?.group == group }

pub fn Seat.is_aboard_at(self, stop: Stop) -> Bool {
  claim result == (Int(@ticket.from) <= Int(stop) < Int(@ticket.to))

  not stop.is_before(@ticket.from) and stop.is_before(@ticket.to)
}

pub data SharedNote { note: Note, stop: Stop }

pub type Trip {
  pub readonly stop: Stop = :ojota,
  pub readonly seats: List<Seat>,
  pub readonly till: Till,
  pub readonly shared_notes: List<SharedNote> = [],
}
  // Nobody has two seats, so a name picks out one account.
  claim @seats.all_distinct(seat => seat.ticket.person)
  // What went in and out of the hand is what the passengers gave and got.
  claim @till.collected.value()
    == @seats.sum(seat => if seat.has_paid { seat.ticket.offer.value() } else { 0 })
  claim @till.paid_out.value() == @seats.sum(seat => seat.received)
  claim @till.shared.value() == @shared_notes.sum(shared => shared.note.value)
  claim @till.shared.value() == @seats.sum(seat => seat.shared_amount())
  // Nobody rides without paying.
  claim every seat in @seats { seat.has_paid or not seat.ticket.from.is_before(@stop) }
  // Nobody pays before boarding.
  claim every seat in @seats { not (seat.has_paid and @stop.is_before(seat.ticket.from)) }
  // Nobody gets or gives away more than their change, or does either before paying.
  claim every seat in @seats {
    seat.owed() >= 0
      and (seat.has_paid or (seat.received == 0 and seat.share is none and seat.gift == 0))
  }
  // A shared note is held by two or more people, and their parts add up to it exactly.
  claim every group, shared in @shared_notes {
    headcount(@seats, group) >= 2 and total_parts(@seats, group) == shared.note.value
  }
  // Each of them leaves at that note's stop, and their part is all the change they had left.
  claim every seat in @seats {
    if seat.share is some(share) {
      0 <= share.group < @shared_notes.size
        and @shared_notes[share.group].stop == seat.ticket.to
        and seat.owed() == 0
    }
  }

pub fn Trip.new(float: Wad, tickets: [Ticket]) -> Trip {
  proved require every person: Person { seats_of(tickets, person) <= 1 }
  claim result.seats == tickets.map(ticket => Seat { ticket })
  claim result.till.has_only(float)
  claim result.stop == :ojota and result.shared_notes.is_empty()

  Trip { seats: tickets.map(ticket => Seat { ticket }), till: Till(float) }
}

pub spec fn seats_of(tickets: [Ticket], person: Person) -> Int {
  tickets.count(ticket => ticket.person == person)
}

pub fn Trip.aboard(self) -> List<Seat> { @seats.filter(seat => seat.is_aboard_at(@stop)) }

// Lists the passengers who hold a shared note.
pub fn Trip.group(self, group: Int) -> List<Seat> { @seats.filter(seat => seat.is_in_group(group)) }

// The seat that this person has today, if they ride.
pub spec fn Trip.seat_of(self, person: Person) -> Seat? {
  @seats.first_where(seat => seat.ticket.person == person)
}

pub spec fn Trip.has_seat_for(self, person: Person) -> Bool {
  any seat in @seats { seat.ticket.person == person }
}

// The number of the shared note that this person has a part of, if there is one.
pub spec fn Trip.note_held_by(self, person: Person) -> Int? { @seat_of(person)?.share?.group }

// The same, but only once the bus has reached that note's stop.
pub spec fn Trip.note_taken_by(self, person: Person) -> Int? {
  seat = try @seat_of(person)
  if @stop.is_before(seat.ticket.to) { none } else { seat.share?.group }
}

// What today's trip has added to this person's credit: the notes that they've handed over, less
// their fare, their change, their part of a shared note and their gift.
pub spec fn Trip.credit(self, person: Person) -> Int {
  seat = @seat_of(person) else return 0
  if not seat.has_paid { return 0 }
  seat.ticket.offer.value() - seat.ticket.fare - seat.received - seat.shared_amount() - seat.gift
}

// Says that this is the same bus at the same stop, with the same passengers.
pub spec fn Trip.has_stood_still(self, before: Trip) -> Bool {
  @stop == before.stop
    and @seats.size == before.seats.size
    and every at, seat in before.seats { @seats[at].ticket == seat.ticket }
}

pub fn Trip.holders(self, group: Int) -> List<Person> {
  claim every person: Person { result.has(person) == (@note_held_by(person) == group) }

  @group(group).map(seat => seat.ticket.person)
}

// Whether these two have been given one note, and have yet to get off with it.
pub fn Trip.is_carrying_together(self, one: Person, other: Person) -> Bool {
  seat = @seats.first_where(it => it.ticket.person == one) else return false
  share = seat.share else return false
  @stop.is_before(seat.ticket.to) and @holders(share.group).has(other)
}

pub fn Trip.is_over(self) -> Bool { @stop.next() is none }

fn Trip.place_of(self, person: Person) -> Size {
  @seats.find_where(seat => seat.ticket.person == person and seat.is_aboard_at(@stop))
    else fail Refusal.not_aboard
}

// Takes a passenger's fare.
pub fn Trip.collect(edit self, person: Person) {
  claim if fails { identical(self, old self) }
  claim succeeds == (old self).may_collect(person)

  // It's this passenger who has paid, and it's the very notes they held that are now in hand.
  claim if succeeds {
    @seats == old @seats.map(seat => if seat.ticket.person == person {
      Seat { ..seat, has_paid: true }
    } else {
      seat
    })
  }

  claim every seat in old @seats {
    if succeeds and seat.ticket.person == person { @till.has_taken(old @till, seat.ticket.offer) }
  }

  claim @stop == old @stop and @shared_notes == old @shared_notes

  place = @place_of(person)
  if @seats[place].has_paid { fail Refusal.fare_already_paid }
  @till.take_in(@seats[place].ticket.offer)
  @seats[place].has_paid = true
}

// A fare is taken once, from someone who is on the bus.
pub spec fn Trip.may_collect(self, person: Person) -> Bool {
  any seat in @seats {
    seat.ticket.person == person and seat.is_aboard_at(@stop) and not seat.has_paid
  }
}

// Hands a passenger some or all of their change.
pub fn Trip.give(edit self, person: Person, notes: Wad) {
  claim if fails { identical(self, old self) }
  claim succeeds == (old self).may_give(person, notes)

  // It's this passenger who gets them, and it's these very notes that leave the hand.
  claim @seats.size == old @seats.size
  claim every at, seat in old @seats {
    is_theirs = succeeds and seat.ticket.person == person
    @seats[at] == Seat { ..seat, received: @seats[at].received }
      and @seats[at].received == seat.received + (if is_theirs { notes.value() } else { 0 })
  }

  claim if succeeds { @till.has_given(old @till, notes, Wad {}) }
  claim @stop == old @stop and @shared_notes == old @shared_notes

  place = @place_of(person)
  if @seats[place].owed() == 0 { fail Refusal.nothing_owed }

  // This comes first, since a damaged save may name more notes than can be added up.
  if not @till.hand.covers(notes) { fail Refusal.notes_not_in_hand }
  if notes.value() > @seats[place].owed() { fail Refusal.too_much }
  @till.pay_out(notes)
  @seats[place].received += notes.value()
}

// Notes that are in hand may go to someone on the bus, up to what they're owed.
pub spec fn Trip.may_give(self, person: Person, notes: Wad) -> Bool {
  @till.hand.covers(notes) and any seat in @seats {
    seat.ticket.person == person
      and seat.is_aboard_at(@stop)
      and seat.owed() > 0
      and notes.value() <= seat.owed()
  }
}

// Swaps a note in hand for smaller ones. No passenger's account changes.
pub fn Trip.break_note(edit self, note: Note) {
  claim succeeds == (old self).may_break(note)
  claim if fails { identical(self, old self) } else { @till.has_broken(old @till, note) }
  claim identical(self, Trip { ..old self, till: @till })

  pieces = note.broken() else fail Refusal.too_small_to_break
  large = Wad.single(note)
  if not @till.hand.covers(large) { fail Refusal.notes_not_in_hand }
  @till.swap(large, pieces)
}

pub spec fn Trip.may_break(self, note: Note) -> Bool {
  note is :five_hundred | :thousand and @till.hand.count(note) >= 1
}

// Turns all that a passenger is still owed into a gift. No note moves.
pub fn Trip.keep_change(edit self, person: Person) {
  claim succeeds == (old self).may_keep_change(person)
  claim if fails { identical(self, old self) } else { @has_kept_change(old self, person) }
  claim identical(self, Trip { ..old self, seats: @seats })

  place = @place_of(person)
  if @seats[place].owed() == 0 { fail Refusal.nothing_owed }
  @seats[place].gift += @seats[place].owed()
}

pub spec fn Trip.may_keep_change(self, person: Person) -> Bool {
  any seat in @seats {
    seat.ticket.person == person and seat.is_aboard_at(@stop) and seat.owed() > 0
  }
}

// Says that this person's change has become a gift, and that no other account has changed.
pub spec fn Trip.has_kept_change(self, before: Trip, person: Person) -> Bool {
  @seats.size == before.seats.size and every at, seat in before.seats {
    @seats[at] == Seat { ..seat, gift: @seats[at].gift }
      and @seats[at].gift
        == seat.gift + (if seat.ticket.person == person { seat.owed() } else { 0 })
  }
}

// Moves on to the next stop. Anyone who gets off there without their change is still owed it.
pub fn Trip.drive(edit self) {
  claim if fails { identical(self, old self) }
  claim succeeds == (old self).may_drive()
  claim if succeeds { Int(@stop) == Int(old @stop) + 1 }
  claim @seats == old @seats and @till == old @till and @shared_notes == old @shared_notes

  next = @stop.next() else fail Refusal.end_of_the_line
  if @aboard().any(seat => not seat.has_paid) { fail Refusal.fares_uncollected }
  @stop = next
}

// The bus moves once everyone aboard has paid, whatever change is still owed.
pub spec fn Trip.may_drive(self) -> Bool {
  @stop != :cms and every seat in @seats { seat.has_paid or not seat.is_aboard_at(@stop) }
}

// Hands several passengers one note, in place of all the change that they're owed.
pub fn Trip.join(edit self, people: [Person], note: Note) {
  claim if fails { identical(self, old self) }
  claim succeeds == (old self).may_join(people, note)

  // It's these people who hold the new note, and it's that note which leaves the hand.
  claim if succeeds { @has_joined(old self, people, note) }
  claim every at, seat in old @seats { @seats[at].received == seat.received }
  claim if succeeds { @till.has_given(old @till, Wad {}, Wad.single(note)) }

  if not people.all(person => @seats.any(seat => seat.ticket.person == person)) {
    fail Refusal.not_aboard
  }

  members = @seats.filter(seat => is_chosen(seat, people))
  if members.size < 2 { fail Refusal.too_few }
  stop = members[0].ticket.to
  if members.any(seat => not seat.is_aboard_at(@stop)) { fail Refusal.not_aboard }
  if members.any(seat => seat.ticket.to != stop) { fail Refusal.different_stops }
  if members.any(seat => seat.owed() == 0) { fail Refusal.nothing_owed }
  if members.sum(seat => seat.owed()) != note.value { fail Refusal.wrong_sum }
  notes = Wad.single(note)
  if not @till.hand.covers(notes) { fail Refusal.notes_not_in_hand }

  group = @shared_notes.size
  @till.share_out(notes)
  @seats = with_group(@seats, people, group)
  @shared_notes.push(SharedNote { note, stop })
}

// The brief's rule for joining, which `join` follows in both what it accepts and what it refuses.
pub spec fn Trip.may_join(self, people: [Person], note: Note) -> Bool {
  members = @seats.filter(seat => is_chosen(seat, people))
  members.size >= 2
    and (every person in people { @has_seat_for(person) })
    and @till.hand.count(note) >= 1
    and members.sum(seat => seat.owed()) == note.value
    and every seat in members {
      seat.is_aboard_at(@stop) and seat.owed() > 0 and seat.ticket.to == members[0].ticket.to
    }
}

// Says that these people have been handed this note, and that all the earlier groups stand.
pub spec fn Trip.has_joined(self, before: Trip, people: [Person], note: Note) -> Bool {
  group = before.shared_notes.size
  @has_stood_still(before)
    and (every person in people { before.has_seat_for(person) })
    and @shared_notes.size == group + 1
    and @shared_notes[..group] == before.shared_notes
    and @shared_notes[group].note == note
    and @stop.is_before(@shared_notes[group].stop)
    and every at, seat in before.seats {
      @seats[at].has_paid == seat.has_paid
        and @seats[at].gift == seat.gift
        and if people.has(seat.ticket.person) {
          seat.share is none and @seats[at].is_in_group(group)
        } else {
          @seats[at].share == seat.share
        }
    }
}

// Puts these people in a new group, and leaves the other groups as they were.
fn with_group(seats: [Seat], people: [Person], group: Int) -> List<Seat> {
  proved require every seat in seats {
    not seat.is_in_group(group) and (seat.share is none or not is_chosen(seat, people))
  }

  claim result == seats.map(seat => if is_chosen(seat, people) { seat.joined(group) } else { seat })
  claim every other: Int { is_regrouped(seats, result, people, group, other) }
  claim result.sum(seat => if seat.has_paid { seat.ticket.offer.value() } else { 0 })
    == seats.sum(seat => if seat.has_paid { seat.ticket.offer.value() } else { 0 })
  claim result.sum(seat => seat.received) == seats.sum(seat => seat.received)

  var after = List<Seat>()
  for at, seat in seats {
    invariant every other: Int { is_regrouped(seats[..at], after, people, group, other) }

    after.push(if is_chosen(seat, people) { seat.joined(group) } else { seat })
  }

  after
}

// Says what forming `group` does to the group numbered `other`, which may be that same group.
spec fn is_regrouped(
  before: [Seat],
  after: [Seat],
  people: [Person],
  group: Int,
  other: Int,
) -> Bool {
  members = before.filter(seat => is_chosen(seat, people))
  is_all_shared = after.sum(seat => seat.shared_amount())
    == before.sum(seat => seat.shared_amount()) + members.sum(seat => seat.owed())
  is_all_shared
    and if other == group {
      headcount(after, other) == members.size
        and total_parts(after, other) == members.sum(seat => seat.owed())
    } else {
      headcount(after, other) == headcount(before, other)
        and total_parts(after, other) == total_parts(before, other)
    }
}

spec fn headcount(seats: [Seat], group: Int) -> Int { seats.count(seat => seat.is_in_group(group)) }

spec fn total_parts(seats: [Seat], group: Int) -> Int {
  seats.sum(seat => if seat.is_in_group(group) { seat.shared_amount() } else { 0 })
}

fn is_chosen(seat: Seat, people: [Person]) -> Bool { people.has(seat.ticket.person) }

fn Seat.joined(self, group: Int) -> Seat {
  Seat { ..self, share: Share { group, amount: @owed() } }
}
