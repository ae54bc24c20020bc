// Whole fortnights, compared move by move with a plain model of who meets and who tells of it. The
// model goes by the moves that were accepted, and never looks at the trip's shared notes.
import random { Rng }
import ./cast { Person }
import ./days { Day }
import ./chronicle { Story }
import ./game { Game, Move }
import ./joining { Plan }
import ./meeting { Chemistry, Prospect, Stage }
import ./players
import ./progress
import ./route { Stop }
import ./ties { Pair }

data Outing { plan: Plan, stop: Stop }

type Model { outings: List<Outing> = [], stories: List<Story> = [], crowded_stops: Int = 0 }

// `played` is the game as it was before the move.
fn Model.follow(edit self, played: Game, move: Move) {
  match move {
    :collect(people) => for person in people { @tell(person) }
    :give(_) => {}
    :join(plan) => {
      seat = played.trip.seats.first_where(it => it.ticket.person == plan.people[0])
      @outings.push(Outing { plan, stop: seat?.ticket.to else panic("they have a seat") })
    }
    :drive => {
      stop = Stop.all[Int(played.trip.stop) + 1]
      leaving = @outings.filter(outing => outing.stop == stop)
      if leaving.size > 1 { @crowded_stops += 1 }
      for outing in leaving { @send_off(played.day, outing) }
    }
    :close_day => {
      @outings.clear()
      if played.day == :last_run {
        for person in Person.all { @tell(person) }
      }
    }
  }
}

fn Model.tell(edit self, person: Person) {
  for edit story in @stories {
    if story.teller is none and is_in(person, story) { story.teller = person }
  }
}

fn Model.send_off(edit self, day: Day, outing: Outing) {
  group = outing.plan.people.sorted_by(person => Int(person))
  for at, first in group {
    for second in group[at + 1..] {
      couple = Pair { first, second }
      var chemistry = meeting.chemistry(first.temper, second.temper)
      if chemistry == :clash and group.any(it => it.temper == :gentle) { chemistry = :calmed }
      before = @stage(first, second)
      is_taken = Person.all.any(
        other => other != first
          and other != second
          and [first, second].any(it => @stage(it, other) is :hired | :courting | :engaged)
      )
      hope = if is_taken { Prospect.nothing } else { meeting.prospect(first.need, second.need) }
      after = meeting.next_stage(before, chemistry, hope)
      (stop, note) = (outing.stop, outing.plan.note)
      @stories.push(Story { day, stop, note, couple, group, chemistry, before, after })
    }
  }
}

fn Model.stage(self, a: Person, b: Person) -> Stage {
  @stories.last_where(it => is_in(a, it) and is_in(b, it))?.after else :strangers
}

fn is_in(person: Person, story: Story) -> Bool {
  person == story.couple.first or person == story.couple.second
}

// Joins any two or three who are going the same way, however far off their stop is.
fn busybody(played: Game, edit rng: Rng) -> Move {
  owed = played.trip.aboard().filter(seat => seat.owed() > 0)
  for seat in rng.sample(owed, owed.size) {
    companions = owed.filter(other => other.ticket.to == seat.ticket.to)
    group = rng.sample(companions, 2 + rng.below(2))
    if group.size < 2 or rng.chance(0.3) { continue }
    if joining.plan_for(group, played.trip.till.hand) is some(plan) { return :join(plan) }
  }

  players.matchmaker(played)
}

fn in_cast_order(stories: [Story]) -> List<Story> {
  stories.map(story => Story { ..story, group: story.group.sorted_by(person => Int(person)) })
}

// Plays a fortnight beside the model, and counts the stops where two groups got off.
fn compare_with_model(seed: Int) -> Int {
  var played = Game(seed), model = Model {}, rng = random.new(seed)
  while not played.is_over {
    move = busybody(played, edit rng)
    model.follow(played, move)
    played.play(move)
    expect in_cast_order(played.chronicle.stories) == model.stories
    expect in_cast_order(played.heard()) == model.stories.filter(story => story.teller is not none)

    // The page goes by what has been heard, which has to be the truth about anyone who's joined.
    :join(plan) = move else continue
    for couple in ties.pairs_among(plan.people) {
      expect progress.stage_of(played.heard(), couple) == model.stage(couple.first, couple.second)
    }
  }

  model.crowded_stops
}

test "the stories of a fortnight are those of a plain model" (seed: Int) {
  set_time_limit(120s)
  _ = compare_with_model(seed)
}

test "that comparison reaches stops where two groups get off" {
  expect List.filled_by(8, seed => compare_with_model(seed)).sum() >= 8
}
