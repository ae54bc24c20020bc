// The whole fortnight. A game is its seed and its moves, so replaying those always rebuilds it.
// This file makes the moves, and the parts in game/ have the other subjects.
import json { Json }
import ./cast { Person }
import ./chronicle { Chronicle, Story }
import ./days { Day }
import ./favors { Favor, Objection, Request, Used }
import ./joining { Payment, Plan }
import ./meeting { Prospect }
import ./money { Count, Wad }
import ./progress
import ./reputation { Remark }
import ./ties { Pair }
import ./timetable { Past }
import ./trip { Seat, SharedNote, Trip }

part game/debts, game/doing_favors, game/hearing, game/sending_off

pub type Move =
  | collect(List<Person>)
  | give(Payment)
  | join(Plan)
  | favor(Favor)
  | drive
  | close_day

pub Move is Json

pub type OutOfTurn = still_on_the_road | fortnight_is_over

pub type Game {
  seed: Int,
  // This is private, so that no view can show a story before it's told.
  chronicle: Chronicle = Chronicle(),
  // The change that's owed from earlier days.
  debts: Map<Person, Count> = Map(),
  pub readonly day: Day = :first_day,
  pub readonly trip: Trip,
  pub readonly remarks: List<Remark> = [],
  pub readonly used_favors: List<Used> = [],
  pub readonly is_over: Bool = false,
}
  // Each passenger's ticket asks for just what they're owed from earlier days.
  claim every seat in @trip.seats {
    seat.ticket.old_debt == (@debts.get(seat.ticket.person) else 0)
  }
  // Two people who have got off with one note today have met once today, and nobody else has met.
  claim every couple: Pair {
    chronicle.meetings(@chronicle.stories, @day, couple)
      == (if went_together(@trip, couple) { 1 } else { 0 })
  }
  // Today's stories name the note, the stop and the group that the two really had.
  claim every story in @chronicle.stories {
    Int(story.day) < Int(@day) or (story.day == @day and is_true_to(story, @trip))
  }
  // Whoever can be picked has told all their news, so a hunch about them gives nothing away.
  claim every seat in @trip.seats {
    if seat.has_paid and seat.is_aboard_at(@trip.stop) {
      every story in @chronicle.stories { not story.is_news_from(seat.ticket.person) }
    }
  }
  // A favor comes only from someone whose wish has been heard to be granted, and only once from
  // each.
  claim @used_favors.all_distinct(used => used.favor.person)
  claim every used in @used_favors { is_heard_granted(@chronicle.stories, used.favor.person) }
  // Change becomes a gift only on the day when its owner says so.
  claim every seat in @trip.seats {
    seat.gift == 0 or @used_favors.has(Used {
      day: @day,
      favor: Favor { person: seat.ticket.person, request: :keep_change },
    })
  }
  // Word goes out to two different people, once a day at most, and never on the last day.
  claim every used in @used_favors {
    Int(used.day) <= Int(@day)
      and if used.favor.request is :send_word(a, b) {
        a != b and used.day != :last_run and favors.word_sent_on(@used_favors, used.day) == used
      }
  }
  // Two who were sent for ride to one stop on the next working day, and neither has the exact fare.
  claim every used in @used_favors {
    if Int(used.day) + 1 == Int(@day) and used.favor.request is :send_word(a, b) {
      timetable.brings_together(@trip.seats.map(seat => seat.ticket), ties.pair(a, b))
    }
  }

pub fn Game.new(seed: Int) -> Game {
  claim every person: Person { result.balance(person) == 0 }
  claim result.day == :first_day and result.chronicle.stories.is_empty()

  Game { seed, trip: Trip(Day.first_day.float(), timetable.first_day()) }
}

// A move that's refused is left out, which happens only if the saved moves were tampered with.
pub fn replay(seed: Int, moves: [Move]) -> Game {
  var game = Game(seed)
  for move in moves {
    game.play(move) catch _ { continue }
  }

  game
}

// A move that's refused changes nothing.
pub fn Game.play(edit self, move: Move) {
  claim if fails { identical(self, old self) }
  claim if old @is_over { fails } else { (old self).is_fair_answer(move, succeeds) }
  claim if succeeds { @has_made(old self, move) }

  // What someone is owed changes only by the notes that pass between them and the conductor, their
  // fare and their gift. So none of it is lost or added overnight, however long they stay away.
  claim every person: Person {
    @balance(person) - (old self).balance(person)
      == (if move == :close_day { 0 } else { @trip.credit(person) - (old @trip).credit(person) })
  }

  claim if succeeds { @has_kept_the_stories(old self, move) }

  // A favor is used up by being done, and in no other way.
  claim if succeeds and move is :favor(favor) {
    @used_favors == old @used_favors + [Used { day: @day, favor }]
  } else {
    @used_favors == old @used_favors
  }

  if @is_over { fail OutOfTurn.fortnight_is_over }
  match move {
    :collect(people) => @collect(people)
    :give(payment) => @trip.give(payment.person, payment.notes)
    :join(plan) => @share_note(plan)
    :favor(favor) => @call_in(favor)
    :drive => @drive()
    :close_day => @close_day()
  }
}

// Which moves have to be accepted, and which refused.
spec fn Game.is_fair_answer(self, move: Move, is_accepted: Bool) -> Bool {
  today = @trip
  match move {
    :collect(people) => is_accepted == may_all_pay(today, people)
    :give(payment) => is_accepted == today.may_give(payment.person, payment.notes)
    :join(plan) => is_accepted == plan.is_proper(today)
    :favor(favor) => is_accepted == @may_call_in(favor)
    :drive => is_accepted == today.may_drive()
    :close_day => is_accepted == (today.stop == :cms)
  }
}

// What each move does, and to whom.
spec fn Game.has_made(self, before: Game, move: Move) -> Bool {
  is_same_day = @day == before.day and not @is_over
  match move {
    :collect(people) => is_same_day and have_all_paid(@trip, before.trip, people)
    :give(payment) => is_same_day
      and @trip.till.has_given(before.trip.till, payment.notes, Wad {})
      and every person: Person {
        @balance(person)
          == before.balance(person)
            - (if person == payment.person { payment.notes.value() } else { 0 })
      }
    :join(plan) => is_same_day
      and @trip.has_joined(before.trip, plan.people, plan.note)
      and joining.have_received(@trip, before.trip, plan.top_ups)
    :favor(favor) => is_same_day and is_done_on(@trip, before.trip, favor)
    :drive => is_same_day
      and Int(@trip.stop) == Int(before.trip.stop) + 1
      and @trip.seats == before.trip.seats
      and @trip.till == before.trip.till
    :close_day => if before.day == :last_run {
      @is_over
    } else {
      not @is_over and Int(@day) == Int(before.day) + 1 and @trip.stop == :ojota
    }
  }
}

// No story is ever rewritten. One is added only as the bus reaches a stop, and stays secret until
// one of its two people pays a fare, or the fortnight ends.
spec fn Game.has_kept_the_stories(self, before: Game, move: Move) -> Bool {
  (now, earlier) = (@chronicle.stories, before.chronicle.stories)
  match move {
    :collect(people) => now.size == earlier.size and chronicle.is_told_by(now, earlier, people)
    :drive => chronicle.adds_to(now, earlier)
      and every story in now[earlier.size..] { is_fresh(story, @day, @trip) }
    :close_day if @is_over =>
      now.size == earlier.size and chronicle.is_told_by(now, earlier, Person.all)
    else => now == earlier
  }
}

// Passengers tell their news as they pay.
fn Game.collect(edit self, people: [Person]) {
  claim succeeds == may_all_pay(old @trip, people)
  claim if fails { identical(self, old self) } else { have_all_paid(@trip, old @trip, people) }
  claim @day == old @day and @is_over == old @is_over and identical(@debts, old @debts)
  claim @chronicle.stories.size == old @chronicle.stories.size
  claim if succeeds {
    chronicle.is_told_by(@chronicle.stories, old @chronicle.stories, people)
  }

  paid = after_fares(copy @trip, people)
  prove every person: Person { paid.note_taken_by(person) == @trip.note_taken_by(person) }

  // The news comes first, since nobody who has paid may still have any.
  @hear_from(people)
  @trip = paid
}

fn after_fares(take today: Trip, people: [Person]) -> Trip {
  claim succeeds == may_all_pay(old today, people)
  claim if succeeds { have_all_paid(result, old today, people) }

  for at, person in people {
    invariant may_all_pay(old today, people[..at]) and have_all_paid(today, old today, people[..at])

    today.collect(person)
  }

  today
}

spec fn may_all_pay(today: Trip, people: [Person]) -> Bool {
  every at, person in people { today.may_collect(person) and not people[..at].has(person) }
}

spec fn have_all_paid(after: Trip, before: Trip, people: [Person]) -> Bool {
  after.has_stood_still(before)
    and after.shared_notes == before.shared_notes
    and every at, seat in before.seats {
      after.seats[at] == Seat { ..seat, has_paid: seat.has_paid or people.has(seat.ticket.person) }
    }
}

fn Game.share_note(edit self, plan: Plan) {
  claim succeeds == plan.is_proper(old @trip)
  claim if fails {
    identical(self, old self)
  } else {
    @trip.has_joined(old @trip, plan.people, plan.note)
      and joining.have_received(@trip, old @trip, plan.top_ups)
  }

  claim identical(self, Game { ..old self, trip: @trip })

  joined = plan.applied_to(copy @trip)
  prove every person: Person { joined.note_taken_by(person) == @trip.note_taken_by(person) }
  @trip = joined
}

fn Game.drive(edit self) {
  proved require not @is_over
  claim succeeds == (old @trip).may_drive()
  claim if fails {
    identical(self, old self)
  } else {
    @has_made(old self, :drive) and @has_kept_the_stories(old self, :drive)
  }

  claim identical(@debts, old @debts)

  remarks = reputation.remarks_on_driving(@day, @trip)
  @trip.drive()
  @remarks.append(remarks)
  send_off_all(edit @chronicle, @day, @trip)
}

fn Game.close_day(edit self) {
  if not @trip.is_over() { fail OutOfTurn.still_on_the_road }
  if @day.next() is some(tomorrow) {
    @open_day(tomorrow)
  } else {
    // On the last Sunday, whatever hasn't been told comes out.
    @hear_from(Person.all)
    @is_over = true
  }
}

fn Game.open_day(edit self, day: Day) {
  proved require @trip.stop == :cms and Int(day) == Int(@day) + 1
  claim every person: Person { @balance(person) == (old self).balance(person) }
  claim @day == day and @trip.stop == :ojota and @is_over == old @is_over
  claim identical(@chronicle, old @chronicle)

  debts = carried_over(@debts, @trip)
  past = Past {
    ties: @chronicle.ties,
    debts,
    with_news: Person.all.filter(person => @has_news(person)),
    sent_for: favors.word_sent_on(@used_favors, @day)?.sent_for(),
  }

  float = day.float().plus(reputation.spared_notes(@good_name()))
  @trip = Trip(float, timetable.later_day(@seed, day, past))
  @debts = debts
  @day = day

  // Every story so far is from an earlier day.
  prove every couple: Pair { chronicle.meetings(@chronicle.stories, day, couple) == 0 }
}

pub fn Game.good_name(self) -> Int { @remarks.sum(remark => remark.deed.points) }
