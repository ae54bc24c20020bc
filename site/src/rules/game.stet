// The whole fortnight. A game is its seed and its moves, so replaying those always rebuilds it.
import json { Json }
import ./cast { Person }
import ./chronicle { Chronicle, Story }
import ./days { Day }
import ./joining { Payment, Plan }
import ./meeting { Prospect }
import ./money { Count }
import ./reputation { Remark }
import ./ties { Pair }
import ./timetable { Past }
import ./trip { Seat, Trip }

pub type Move = collect(List<Person>) | give(Payment) | join(Plan) | drive | close_day
pub Move is Json

pub type OutOfTurn = still_on_the_road | fortnight_is_over

pub type Game {
  seed: Int,
  // This is private, so that no view can show a story before it's told.
  chronicle: Chronicle = Chronicle(),
  // The change that's owed from earlier days.
  debts: Map<Person, Count> = Map(),
  pub readonly day: Day = :first_day,
  pub readonly trip: Trip,
  pub readonly remarks: List<Remark> = [],
  pub readonly is_over: Bool = false,
}
  // Each passenger's ticket asks for just what they're owed from earlier days.
  claim every seat in @trip.seats {
    seat.ticket.old_debt == (@debts.get(seat.ticket.person) else 0)
  }

pub fn Game.new(seed: Int) -> Game {
  claim every person: Person { result.balance(person) == 0 }

  Game { seed, trip: Trip(Day.first_day.float(), timetable.first_day()) }
}

// A move that's refused is left out, which happens only if the saved moves were tampered with.
pub fn replay(seed: Int, moves: [Move]) -> Game {
  var game = Game(seed)
  for move in moves {
    game.play(move) catch _ { continue }
  }

  game
}

// A move that's refused changes nothing.
pub fn Game.play(edit self, move: Move) {
  claim if fails { identical(self, old self) }
  claim if old @is_over { fails } else { is_fair_answer(old @trip, move, succeeds) }
  claim if succeeds { @has_made(old self, move) }

  // What someone is owed changes only by the notes that pass between them and the conductor, and by
  // their fare. So none of it is lost or added overnight, however long they stay away.
  claim every person: Person {
    @balance(person) - (old self).balance(person)
      == (if move == :close_day { 0 } else { @trip.credit(person) - (old @trip).credit(person) })
  }

  if @is_over { fail OutOfTurn.fortnight_is_over }
  match move {
    :collect(people) => @collect(people)
    :give(payment) => @trip.give(payment.person, payment.notes)
    :join(plan) => @trip = plan.applied_to(copy @trip)
    :drive => @drive()
    :close_day => @close_day()
  }
}

// Which moves have to be accepted, and which refused. A join with top-ups is left to the tests.
spec fn is_fair_answer(today: Trip, move: Move, is_accepted: Bool) -> Bool {
  match move {
    :collect(people) => is_accepted == may_all_pay(today, people)
    :give(payment) => is_accepted == today.may_give(payment.person, payment.notes)
    :join(plan) =>
      not plan.top_ups.is_empty() or is_accepted == today.may_join(plan.people, plan.note)
    :drive => is_accepted == today.may_drive()
    :close_day => is_accepted == (today.stop == :cms)
  }
}

spec fn may_all_pay(today: Trip, people: [Person]) -> Bool {
  every at, person in people { today.may_collect(person) and not people[..at].has(person) }
}

// What each move does, and to whom.
spec fn Game.has_made(self, before: Game, move: Move) -> Bool {
  is_same_day = @day == before.day and not @is_over
  match move {
    :collect(people) => is_same_day and have_all_paid(@trip, before.trip, people)
    :give(payment) => is_same_day and every person: Person {
      @balance(person)
        == before.balance(person)
          - (if person == payment.person { payment.notes.value() } else { 0 })
    }
    :join(plan) => is_same_day and @trip.has_joined(before.trip, plan.people, plan.note)
    :drive => is_same_day
      and Int(@trip.stop) == Int(before.trip.stop) + 1
      and @trip.seats == before.trip.seats
      and @trip.till == before.trip.till
    :close_day => if before.day == :last_run {
      @is_over
    } else {
      not @is_over and Int(@day) == Int(before.day) + 1 and @trip.stop == :ojota
    }
  }
}

spec fn have_all_paid(after: Trip, before: Trip, people: [Person]) -> Bool {
  after.has_stood_still(before)
    and after.shared_notes == before.shared_notes
    and every at, seat in before.seats {
      after.seats[at] == Seat { ..seat, has_paid: seat.has_paid or people.has(seat.ticket.person) }
    }
}

// Passengers tell their news as they pay.
fn Game.collect(edit self, people: [Person]) {
  @trip = after_fares(copy @trip, people)
  for person in people { @hear_from(person) }
}

fn after_fares(take today: Trip, people: [Person]) -> Trip {
  claim succeeds == may_all_pay(old today, people)
  claim if succeeds { have_all_paid(result, old today, people) }

  for at, person in people {
    invariant may_all_pay(old today, people[..at]) and have_all_paid(today, old today, people[..at])

    today.collect(person)
  }

  today
}

fn Game.hear_from(edit self, person: Person) {
  for story in @chronicle.hear_from(person) {
    if story.after != story.before and reputation.deed_behind(story.after) is some(deed) {
      @remarks.push(Remark { day: @day, person, deed })
    }
  }
}

fn Game.drive(edit self) {
  remarks = reputation.remarks_on_driving(@day, @trip)
  @trip.drive()
  @remarks.append(remarks)
  for group, shared in copy @trip.shared_notes {
    if shared.stop == @trip.stop {
      members = @trip.group(group).map(seat => seat.ticket.person)
      @chronicle.send_off(@day, shared.stop, shared.note, members)
    }
  }
}

fn Game.close_day(edit self) {
  if not @trip.is_over() { fail OutOfTurn.still_on_the_road }
  if @day.next() is some(tomorrow) {
    @open_day(tomorrow)
  } else {
    // On the last Sunday, whatever hasn't been told comes out.
    for person in Person.all { @hear_from(person) }
    @is_over = true
  }
}

fn Game.open_day(edit self, day: Day) {
  proved require @trip.stop == :cms
  claim every person: Person { @balance(person) == (old self).balance(person) }
  claim @day == day and @trip.stop == :ojota and @is_over == old @is_over

  debts = carried_over(@debts, @trip)
  past = Past {
    ties: @chronicle.ties,
    debts,
    with_news: Person.all.filter(person => @has_news(person)),
  }

  float = day.float().plus(reputation.favors(@good_name()))
  @trip = Trip(float, timetable.later_day(@seed, day, past))
  @debts = debts
  @day = day
}

// Those who rode today are owed what the trip left them with. Everyone else's debt stands.
fn carried_over(take debts: Map<Person, Count>, trip: Trip) -> Map<Person, Count> {
  claim every seat in trip.seats { (result.get(seat.ticket.person) else 0) == seat.owed() }
  claim every person: Person {
    (any seat in trip.seats { seat.ticket.person == person })
      or (result.get(person) else 0) == ((old debts).get(person) else 0)
  }

  for at, seat in trip.seats {
    invariant every done in trip.seats[..at] { debts.get(done.ticket.person) == done.owed() }
    invariant every person: Person {
      (any done in trip.seats[..at] { done.ticket.person == person })
        or debts.get(person) == (old debts).get(person)
    }

    debts[seat.ticket.person] = seat.owed()
  }

  debts.retain((_, amount) => amount > 0)
  debts
}

pub fn Game.good_name(self) -> Int { @remarks.sum(remark => remark.deed.points) }

pub fn Game.prospect(self, couple: Pair) -> Prospect { @chronicle.ties.prospect(couple) }

pub fn Game.has_news(self, person: Person) -> Bool {
  @chronicle.stories.any(story => story.is_news_from(person))
}

// All that this person is owed right now, from today and from earlier days.
pub fn Game.owed_to(self, person: Person) -> Int {
  claim result == @balance(person)

  today = @trip.seats.first_where(seat => seat.ticket.person == person and seat.has_paid)
  today.map(seat => seat.owed()) else (@debts.get(person) else 0)
}

spec fn Game.balance(self, person: Person) -> Int {
  (@debts.get(person) else 0) + @trip.credit(person)
}

// The stories that the player has heard, oldest first. Views go by these, and never by the ties.
pub fn Game.heard(self) -> List<Story> {
  @chronicle.stories.filter(story => story.teller is not none)
}
