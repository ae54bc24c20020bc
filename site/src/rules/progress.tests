import random
import ./game { Move }
import ./joining { Payment }
import ./money { Note, Wad }
import ./players

fn played_well(seed: Int) -> Game {
  game.replay(seed, players.moves_until(seed, it => it.is_over))
}

test "a careful conductor can grant most wishes, and sometimes all of them" {
  tallies = List.filled_by(12, seed => tally(played_well(seed)))
  expect tallies.all(it => it.wishes >= 10) and tallies.any(it => it.wishes == 16)
}

test "by the last Sunday, every story has been told by someone who was in it" {
  finished = played_well(1)
  expect finished.chronicle.stories.size > 20
  expect finished.chronicle.stories.all(
    story => story.teller is some(teller) and story.couple.has(teller)
  )
}

// Makes up a move, which may well be one that the game refuses.
fn careless_move(played: Game, edit rng: random.Rng) -> Move {
  seats = played.trip.seats
  seat = seats[rng.below(seats.size)]
  note = Note.all[rng.below(4)]
  group = seats.filter(other => other.ticket.to == seat.ticket.to and rng.chance(0.7))
  match rng.below(6) {
    0 => :give(Payment { person: seat.ticket.person, notes: Wad.single(note) })
    1 => :join(joining.Plan { people: group.map(it => it.ticket.person), top_ups: [], note })
    2 => :collect([seat.ticket.person])
    3 => :drive
    else => players.collector(played)
  }
}

test "over a careless fortnight, each passenger is owed what they paid less fares, change and gifts" {
  seed = each(0..25)
  var played = Game(seed), rng = random.new(seed), balances = Map<Person, Int>()
  while not played.is_over {
    move = careless_move(played, edit rng)
    if move == :close_day {
      for seat in played.trip.seats {
        balances.get_or_insert(seat.ticket.person, 0) += seat.ticket.offer.value()
          - seat.ticket.fare
          - seat.received
          - seat.shared_amount()
          - seat.gift
      }

      played.play(move)
      for person, balance in balances { expect played.owed_to(person) == balance }
    } else {
      played.play(move) catch _ { continue }
    }
  }

  expect tally(played).owed == balances.values().sum()
}

test "whatever moves a damaged save holds, the fortnight can be played to its end" (
  seed: Int,
  damage: List<(u8, Move)>,
) {
  set_time_limit(120s)
  var played = Game(seed), turn = 0
  while not played.is_over {
    for (at, move) in damage {
      if Int(at) == turn {
        played.play(move) catch _ { continue }
      }
    }

    if played.is_over { break }
    expect played.play(players.matchmaker(played)) succeeds
    turn += 1
  }

  expect tally(played).owed >= 0
}

test "a conductor who never joins anyone runs out of change on most days" {
  seed = each(0..5)
  finished = game.replay(seed, players.moves_until(seed, it => it.is_over, player: players.cashier))
  short_days = finished.remarks.filter(it => it.deed == :left_unpaid).map(it => it.day)
  expect Set.of(short_days).size >= 9
}
