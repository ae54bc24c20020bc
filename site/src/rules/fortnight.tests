// Whole fortnights, compared move by move with a plain model of who meets, who tells of it,
// what that does for the conductor's name, and which favors they'll do. The model goes by the moves
// that were accepted, and never looks at the trip's shared notes.
import random { Rng }
import ./cast { Person }
import ./days { Day }
import ./chronicle { Story }
import ./favors { Favor, Request }
import ./forecast { Forecast }
import ./game { Game, Move }
import ./joining { Plan }
import ./meeting { Chemistry, Prospect, Stage }
import ./money { Note, Wad }
import ./players
import ./progress
import ./route { Stop }
import ./ties { Pair }
import ./trip { Seat }
import ./timetable

data Outing { plan: Plan, stop: Stop }

type Model {
  outings: List<Outing> = [],
  stories: List<Story> = [],
  good_name: Int = 0,
  crowded_stops: Int = 0,
  obliged: List<Person> = [],
  givers_today: List<Person> = [],
  word_today: Favor? = none,
  word_yesterday: Favor? = none,
}

// `played` is the game as it was before the move.
fn Model.follow(edit self, played: Game, move: Move) {
  match move {
    :collect(people) => for person in people { @tell(person) }
    :give(_) => {}
    :favor(favor) => {
      @obliged.push(favor.person)
      if favor.request == :keep_change { @givers_today.push(favor.person) }
      if favor.request is :send_word(_, _) { @word_today = favor }
    }
    :join(plan) => {
      seat = played.trip.seats.first_where(it => it.ticket.person == plan.people[0])
      @outings.push(Outing { plan, stop: seat?.ticket.to else panic("they have a seat") })
    }
    :drive => {
      stop = Stop.all[Int(played.trip.stop) + 1]
      @good_name += played.trip.aboard().sum(seat => @points_from(seat, stop))
      leaving = @outings.filter(outing => outing.stop == stop)
      if leaving.size > 1 { @crowded_stops += 1 }
      for outing in leaving { @send_off(played.day, outing) }
    }
    :close_day => {
      @outings.clear()
      @givers_today.clear()
      @word_yesterday = @word_today.take()
      if played.day == :last_run {
        for person in Person.all { @tell(person) }
      }
    }
  }
}

fn Model.tell(edit self, person: Person) {
  for edit story in @stories {
    if story.teller is not none or not is_in(person, story) { continue }
    story.teller = person
    if story.after == story.before { continue }
    @good_name += match story.after {
      :friends | :hired | :engaged => 3
      :quarrel => -1
      :feud => -3
      else => 0
    }
  }
}

// What this passenger does for the conductor's name as the bus reaches `stop`.
fn Model.points_from(self, seat: Seat, stop: Stop) -> Int {
  person = seat.ticket.person
  is_touchy = person.temper is :proud | :fiery
  if seat.ticket.to != stop {
    is_fed_up = is_touchy or (person.temper == :chatty and Int(stop) - Int(seat.ticket.from) > 1)
    return if seat.owed() > 0 and is_fed_up { -1 } else { 0 }
  }

  if seat.owed() > 0 { return -4 }
  if @outings.any(outing => outing.plan.people.has(person)) {
    return if is_touchy { -1 } else { 0 }
  }

  if seat.received > 0 or @givers_today.has(person) { 2 } else { 0 }
}

fn Model.has_wish(self, person: Person) -> Bool {
  wanted: Stage = match person.need {
    :work(_) | :worker(_) => :hired
    :husband | :wife => :engaged
    :company => :friends
  }

  Person.all.any(other => other != person and @stage(person, other) == wanted)
}

// Someone who has paid has told all their news, so this can go by what has really happened.
fn Model.allows(self, played: Game, favor: Favor) -> Bool {
  person = favor.person
  seat = played.trip.aboard().first_where(it => it.ticket.person == person and it.has_paid)
    else return false
  is_feuding = Person.all.any(other => other != person and @stage(person, other) == :feud)
  if is_feuding or @obliged.has(person) or not @has_wish(person) { return false }
  match (person.need, favor.request) {
    (:work(_) | :worker(_), :break_note(note)) =>
      note.value >= 500 and played.trip.till.hand.count(note) > 0
    (:husband | :wife, :keep_change) => seat.owed() > 0
    (:company, :send_word(a, b)) => a != b and @word_today is none and played.day.number() < 12
    else => false
  }
}

fn Model.pairs_at(self, stage: Stage) -> Int {
  Person.all.sum(a => Person.all.count(b => Int(a) < Int(b) and @stage(a, b) == stage))
}

fn Model.send_off(edit self, day: Day, outing: Outing) {
  group = outing.plan.people.sorted_by(person => Int(person))
  for at, first in group {
    for second in group[at + 1..] {
      couple = Pair { first, second }
      var chemistry = meeting.chemistry(first.temper, second.temper)
      if chemistry == :clash and group.any(it => it.temper == :gentle) { chemistry = :calmed }
      before = @stage(first, second)
      is_taken = Person.all.any(
        other => other != first
          and other != second
          and [first, second].any(it => @stage(it, other) is :hired | :courting | :engaged)
      )
      hope = if is_taken { Prospect.nothing } else { meeting.prospect(first.need, second.need) }
      after = meeting.next_stage(before, chemistry, hope)
      (stop, note) = (outing.stop, outing.plan.note)
      @stories.push(Story { day, stop, note, couple, group, chemistry, before, after })
    }
  }
}

fn Model.stage(self, a: Person, b: Person) -> Stage {
  @stories.last_where(it => is_in(a, it) and is_in(b, it))?.after else :strangers
}

fn is_in(person: Person, story: Story) -> Bool {
  person == story.couple.first or person == story.couple.second
}

// Joins any two or three who are going the same way, however far off their stop is.
fn busybody(played: Game, edit rng: Rng) -> Move {
  owed = played.trip.aboard().filter(seat => seat.owed() > 0)
  for seat in rng.sample(owed, owed.size) {
    companions = owed.filter(other => other.ticket.to == seat.ticket.to)
    group = rng.sample(companions, 2 + rng.below(2))
    if group.size < 2 or rng.chance(0.3) { continue }
    if joining.plan_for(group, played.trip.till.hand) is some(plan) { return :join(plan) }
  }

  players.matchmaker(played)
}

// Asks anyone on today's trip for any favor, which will mostly be refused.
fn any_favor(played: Game, edit rng: Rng) -> Favor {
  seats = played.trip.seats
  request: Request = match rng.below(3) {
    0 => :break_note(Note.all[rng.below(4)])
    1 => :keep_change
    else => :send_word(Person.all[rng.below(16)], Person.all[rng.below(16)])
  }

  Favor { person: seats[rng.below(seats.size)].ticket.person, request }
}

fn try_favor(edit played: Game, edit model: Model, favor: Favor) {
  if not model.allows(played, favor) {
    expect played.play(:favor(favor)) fails _
    return
  }

  in_hand = played.trip.till.hand.value()
  model.follow(played, :favor(favor))
  expect played.play(:favor(favor)) succeeds
  expect played.trip.till.hand.value() == in_hand
}

fn in_cast_order(stories: [Story]) -> List<Story> {
  stories.map(story => Story { ..story, group: story.group.sorted_by(person => Int(person)) })
}

fn expect_a_fair_morning(played: Game, model: Model) {
  spared = [10, 20, 30].count(points => model.good_name >= points)
  expect played.trip.till.hand
    == Wad { hundreds: played.day.hundreds + spared, two_hundreds: played.day.two_hundreds }

  var sent_for = List<Person>()
  if model.word_yesterday is some(word) and word.request is :send_word(a, b) {
    sent_for = [a, b]
    [one, other] = played.trip.seats.map(seat => seat.ticket).filter(it => sent_for.has(it.person))
      else panic("they don't both ride")
    expect one.to == other.to and one.offer.value() > one.fare and other.offer.value() > other.fare
  }

  for person in Person.all {
    expect played.sender_for(person)
      == (if sent_for.has(person) { model.word_yesterday?.person } else { none })
  }

  // Up to six seats go to those who have business with each other, and three more when word has
  // gone out. The rest go first to those who are owed money, and then to those with news.
  urgency = Person.all.map(person => if played.owed_to(person) > 0 {
    2
  } else {
    Int(model.stories.any(story => story.teller is none and is_in(person, story)))
  })

  riders = played.trip.seats.map(seat => seat.ticket.person)
  for absent in Person.all.filter(person => not riders.has(person)) {
    expect riders.count(rider => urgency[Int(rider)] < urgency[Int(absent)])
      <= (if sent_for.is_empty() { 6 } else { 9 })
  }
}

// Plays a fortnight beside the model, and returns the model. `asks` favors are tried before each
// move.
fn compare_with_model(
  seed: Int,
  player: fn(Game, edit Rng) -> Move = busybody,
  asks: Int = 0,
) -> Model {
  var played = Game(seed), model = Model {}, rng = random.new(seed)
  while not played.is_over {
    for _ in 0..asks {
      try_favor(edit played, edit model, any_favor(played, edit rng))
    }

    move = player(played, edit rng)
    model.follow(played, move)
    played.play(move)
    expect in_cast_order(played.chronicle.stories) == model.stories
    expect in_cast_order(played.heard()) == model.stories.filter(story => story.teller is not none)

    expect played.good_name() == model.good_name
    if move == :close_day and not played.is_over { expect_a_fair_morning(played, model) }

    // The page goes by what has been heard, which has to be the truth about anyone who's joined.
    :join(plan) = move else continue
    for couple in ties.pairs_among(plan.people) {
      expect progress.stage_of(played.heard(), couple) == model.stage(couple.first, couple.second)
    }
  }

  tally = progress.tally(played)
  expect tally.wishes == Person.all.count(person => model.has_wish(person))
  expect [tally.jobs, tally.engagements, tally.friendships, tally.feuds]
    == [Stage.hired, :engaged, :friends, :feud].map(stage => model.pairs_at(stage))
  model
}

test "a fortnight's stories, good name and wishes are those of a plain model" (seed: Int) {
  set_time_limit(120s)
  _ = compare_with_model(seed)
  _ = compare_with_model(seed, player: (played, edit _) => players.matchmaker(played))
  _ = compare_with_model(seed, player: (played, edit _) => players.troublemaker(played))
}

test "that comparison reaches stops where two groups get off" {
  expect List.filled_by(8, seed => compare_with_model(seed).crowded_stops).sum() >= 8
}

test "favors are done and refused as the plain model says" (seed: Int) {
  set_time_limit(120s)
  _ = compare_with_model(seed, asks: 6)
}

test "that comparison reaches a favor from every regular" {
  models = List.filled_by(16, seed => compare_with_model(seed, asks: 6))
  expect Set.of(models.flat_map(model => model.obliged)).size == 16
}

// Holds the meeting that word should bring, in a model that knows only what has been heard.
fn modeled_forecast(heard: [Story], couple: Pair) -> Forecast {
  var model = Model { stories: heard }
  (a, b) = (couple.first, couple.second)
  both: List<Person> = [a, b]
  before = model.stage(a, b)
  wishing = both.filter(person => not model.has_wish(person))
  is_match = both.any(it => it.need == :husband) and both.any(it => it.need == :wife)
  spoken_for = both.filter(
    person => is_match
      and Person.all.any(
        other => not both.has(other) and model.stage(person, other) is :courting | :engaged
      )
  )

  has_gentle_company =
    meeting.chemistry(a.temper, b.temper) == :clash and before is :strangers | :quarrel | :feud
  people = if has_gentle_company { both + [Person.sister_joy] } else { both }
  model.send_off(:market, Outing {
    plan: Plan { people, top_ups: [], note: :thousand },
    stop: :cms,
  })

  // A friendship with the gentle companion is no part of the hunch.
  model.stories.retain(story => heard.has(story) or story.couple == couple)
  granted = wishing.filter(person => model.has_wish(person))
  Forecast { before, after: model.stage(a, b), has_gentle_company, spoken_for, granted }
}

test "each evening, the hunch about any two is what the plain model makes of their meeting" {
  set_time_limit(120s)
  seed = each(0..6)
  var played = Game(seed), rng = random.new(seed)
  while not played.is_over {
    move = if seed % 3 == 0 { players.troublemaker(played) } else { busybody(played, edit rng) }
    played.play(move)
    if move != :close_day { continue }
    heard = played.heard()
    for couple in ties.pairs_among(Person.all) {
      expect forecast.if_sent_for(couple, heard) == modeled_forecast(heard, couple)
    }
  }
}

test "after any move, there's no forecast for just those whose note hasn't been heard of" (
  seed: Int,
) {
  set_time_limit(120s)
  var played = Game(seed), model = Model {}, rng = random.new(seed)
  while not played.is_over {
    move = busybody(played, edit rng)
    model.follow(played, move)
    played.play(move)

    known = Model { stories: model.stories.filter(story => story.teller is not none) }
    aboard = model.outings.filter(outing => played.trip.stop.is_before(outing.stop))
    unheard = aboard.flat_map(outing => ties.pairs_among(outing.plan.people))
      + model.stories.filter(story => story.teller is none).map(story => story.couple)
    for couple in unheard + rng.sample(ties.pairs_among(Person.all), 5) {
      is_settled = known.stage(couple.first, couple.second) is :friends | :hired | :engaged
      expect (forecast.about(couple, played) is none) == (unheard.has(couple) and not is_settled)
    }
  }
}

test "word brings the gentle company that the hunch counts on, and the meeting goes as it said" (
  seed: Int,
  couple: Pair,
) {
  set_time_limit(120s)
  var played = Game(seed), rng = random.new(seed)
  while played.day != :flood { played.play(busybody(played, edit rng)) }
  game.tell_news(edit played, couple.first)
  game.tell_news(edit played, couple.second)
  hunch = forecast.if_sent_for(couple, played.heard())

  past = timetable.Past { ties: played.chronicle.ties, sent_for: couple }
  owed = timetable.later_day(seed, :empty_banks, past).filter(ticket => ticket.change() > 0)
  stop = owed.first_where(ticket => ticket.person == couple.first)?.to
  var group: List<Person> = [couple.first, couple.second]
  if hunch.has_gentle_company {
    keeper = owed.first_where(it => it.to == stop and it.person.temper == :gentle)
    group.push(keeper?.person else panic("nobody gentle came"))
  }

  game.send_off(edit played, group)
  story = played.chronicle.stories.last_where(it => it.couple == couple) else panic("they met")
  expect (story.before, story.after) == (hunch.before, hunch.after)
}
