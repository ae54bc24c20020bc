import ./money { Note, Wad }
import ./players
import ./trip { Refusal }

fn Game.pay(edit self, person: Person, notes: Wad) { @play(:give(Payment { person, notes })) }

fn Game.join(edit self, people: List<Person>, note: Note) {
  @play(:join(Plan { people, top_ups: [], note }))
}

fn model_first_day(seed: Int) -> Game {
  var game = Game(seed)
  take_the_fares(edit game)
  game.pay(:pa_coker, Wad { hundreds: 1, two_hundreds: 1 })
  game.join([:femi, :zainab], :thousand)
  game.play(:drive)
  take_the_fares(edit game)
  game.join([:blessing, :alhaja], :thousand)
  game.pay(:chief, Wad { hundreds: 1 })
  game.play(:drive)
  take_the_fares(edit game)
  game.pay(:ngozi, Wad { two_hundreds: 1 })
  game.play(:drive)
  game
}

test "the first day can be played without owing anyone" {
  game = model_first_day(1)
  expect Person.all.all(person => game.owed_to(person) == 0)
  expect game.remarks.map(remark => (remark.person, remark.deed)) == [
    (:pa_coker, :paid_properly), (:alhaja, :made_to_share), (:chief, :paid_properly),
    (:ngozi, :paid_properly),
  ]
  expect game.good_name() == 5
}

test "waiting costs the conductor once a passenger's patience runs out" {
  var game = Game(1)
  pocket_the_day(edit game)

  // Femi is chatty and waits one stop, Chief is proud and waits none, and shy Zainab waits two.
  expect game.remarks.filter(it => it.deed == :kept_waiting).map(it => it.person) == [:femi, :chief]
  expect game.good_name() == 7 * -4 + 2 * -1
}

test "a plan that fails partway takes back its top-ups" {
  var game = Game(1)
  take_the_fares(edit game)
  before = game
  top_ups: List<Payment> = [Payment { person: :femi, notes: Wad { hundreds: 1 } }]
  expect game.play(:join(Plan {
    people: [:femi, :zainab],
    top_ups,
    note: :thousand,
  })) fails Refusal.wrong_sum

  expect game == before
}

test "a saved move with an absurd number of notes is left out, like any that's refused" {
  notes = Wad { thousands: Int.max_value() }
  moves: List<Move> = [:collect([:femi]), :give(Payment { person: :femi, notes })]
  expect replay(1, moves).owed_to(:femi) == 500
}

test "whatever moves a damaged save holds, the fortnight can be played to its end" (
  seed: Int,
  damage: List<(u8, Move)>,
) {
  set_time_limit(120s)
  var played = Game(seed), turn = 0
  while not played.is_over {
    for (at, move) in damage {
      if Int(at) == turn {
        played.play(move) catch _ { continue }
      }
    }

    if played.is_over { break }
    expect played.play(players.matchmaker(played)) succeeds
    turn += 1
  }

  expect progress.tally(played).owed >= 0
}

test "the game ends after twelve days, and a day only at CMS" {
  var game = Game(1)
  expect game.play(:close_day) fails OutOfTurn.still_on_the_road
  for _ in 0..12 {
    expect not game.is_over
    pocket_the_day(edit game)
  }

  expect game.play(:drive) fails OutOfTurn.fortnight_is_over
}
