// Who owes a favor, when they'll do it, and what doing it changes.
part of game

// Whether this person owes the conductor a favor, or has done it.
pub fn Game.has_earned_favor(self, person: Person) -> Bool {
  claim result == is_heard_granted(@chronicle.stories, person)

  progress.is_wish_granted(@heard(), person)
}

spec fn is_heard_granted(stories: [Story], person: Person) -> Bool {
  any story in stories {
    story.teller is not none and progress.fulfills(story, person)
  }
}

pub fn Game.favor_used_by(self, person: Person) -> Used? {
  @used_favors.first_where(used => used.favor.person == person)
}

// Why this person would refuse their favor just now, whatever the player chose for it.
pub fn Game.objection_of(self, person: Person) -> Objection? {
  claim (result is none) == (@is_willing(person) and (person.need != :company or @may_send_word()))

  if not @has_earned_favor(person) { return :not_earned }
  if @favor_used_by(person) is not none { return :already_used }
  seat = @trip.aboard().first_where(it => it.ticket.person == person) else return :not_aboard
  if not seat.has_paid { return :fare_due }

  // This comes after the fare, since until then a feud or a truce may be untold.
  if @chronicle.ties.rival_of(person) is some(rival) { return :in_feud(rival) }
  if favors.kind_for(person.need) == :send_word {
    if @day.is_last() { return :no_day_left }
    if favors.word_sent_on(@used_favors, @day) is not none { return :word_already_sent }
  }

  none
}

// They owe a favor, are aboard, have paid and are in no feud.
spec fn Game.is_willing(self, person: Person) -> Bool {
  is_heard_granted(@chronicle.stories, person)
    and (every used in @used_favors { used.favor.person != person })
    and (any seat in @trip.seats {
      seat.ticket.person == person and seat.is_aboard_at(@trip.stop) and seat.has_paid
    })
    and every couple: Pair {
      not couple.has(person) or @chronicle.ties.stage(couple) != :feud
    }
}

spec fn Game.may_send_word(self) -> Bool {
  @day != :last_run and every used in @used_favors {
    used.day != @day or used.favor.request is not :send_word(_, _)
  }
}

fn Game.call_in(edit self, favor: Favor) {
  claim succeeds == (old self).may_call_in(favor)
  claim if fails {
    identical(self, old self)
  } else {
    is_done_on(@trip, old @trip, favor)
      and @used_favors == old @used_favors + [Used { day: @day, favor }]
  }

  claim identical(self, Game { ..old self, trip: @trip, used_favors: @used_favors })

  if @objection_of(favor.person) is some(objection) { fail objection }
  if favor.request.kind() != favors.kind_for(favor.person.need) { fail Objection.another_kind }
  spec before = @trip
  match favor.request {
    :break_note(note) => @trip.break_note(note)
    :keep_change => @trip.keep_change(favor.person)
    :send_word(a, b) => if a == b { fail Objection.named_twice }
  }

  prove every person: Person { @trip.note_taken_by(person) == before.note_taken_by(person) }
  @used_favors.push(Used { day: @day, favor })
}

spec fn Game.may_call_in(self, favor: Favor) -> Bool {
  @is_willing(favor.person) and match favor.request {
    :break_note(note) => favor.person.need is :work(_) | :worker(_) and @trip.may_break(note)
    :keep_change => favor.person.need is :husband | :wife and @trip.may_keep_change(favor.person)
    :send_word(a, b) => favor.person.need == :company and a != b and @may_send_word()
  }
}

spec fn is_done_on(after: Trip, before: Trip, favor: Favor) -> Bool {
  after.stop == before.stop and after.shared_notes == before.shared_notes and match favor.request {
    :break_note(note) => after.seats == before.seats and after.till.has_broken(before.till, note)
    :keep_change => after.till == before.till and after.has_kept_change(before, favor.person)
    :send_word(_, _) => after.seats == before.seats and after.till == before.till
  }
}

// Whether the fortnight will end before this person's favor can be called in.
pub fn Game.is_too_late_for_favor(self, person: Person) -> Bool {
  spec is_gone = every seat in @trip.seats {
    seat.ticket.person != person or Int(seat.ticket.to) <= Int(@trip.stop)
  }

  claim result == (@day == :last_run and (person.need == :company or is_gone))

  // Nobody is told to give up on a favor that would be done.
  claim every request: Request { not (result and @may_call_in(Favor { person, request })) }

  has_ride_left =
    @trip.seats.any(seat => seat.ticket.person == person and @trip.stop.is_before(seat.ticket.to))
  @day.is_last() and (favors.kind_for(person.need) == :send_word or not has_ride_left)
}

// Who sent for this person to ride today, if anyone did.
pub fn Game.sender_for(self, person: Person) -> Person? {
  used = try @used_favors.first_where(
    it => it.day.next() == @day and it.sent_for() is some(couple) and couple.has(person)
  )
  used.favor.person
}
