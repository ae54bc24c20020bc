import random
import ../money { Note, Wad }
import ../players

test "unpaid change is added to what the passenger is owed next time" {
  var game = Game(1)
  pocket_the_day(edit game)
  expect game.owed_to(:blessing) == 700
  seat = game.trip.seats.first_where(it => it.ticket.person == :blessing) else panic("she rides")
  expect seat.ticket.change() == seat.ticket.offer.value() - seat.ticket.fare + 700
}

// Makes up a move, which may well be one that the game refuses.
fn careless_move(played: Game, edit rng: random.Rng) -> Move {
  seats = played.trip.seats
  seat = seats[rng.below(seats.size)]
  note = Note.all[rng.below(4)]
  group = seats.filter(other => other.ticket.to == seat.ticket.to and rng.chance(0.7))
  match rng.below(6) {
    0 => :give(Payment { person: seat.ticket.person, notes: Wad.single(note) })
    1 => :join(Plan { people: group.map(it => it.ticket.person), top_ups: [], note })
    2 => :collect([seat.ticket.person])
    3 => :drive
    else => players.collector(played)
  }
}

test "over a careless fortnight, each passenger is owed what they paid less fares, change and gifts" {
  seed = each(0..25)
  var played = Game(seed), rng = random.new(seed), balances = Map<Person, Int>()
  while not played.is_over {
    move = careless_move(played, edit rng)
    if move == :close_day {
      for seat in played.trip.seats {
        balances.get_or_insert(seat.ticket.person, 0) += seat.ticket.offer.value()
          - seat.ticket.fare
          - seat.received
          - seat.shared_amount()
          - seat.gift
      }

      played.play(move)
      for person, balance in balances { expect played.owed_to(person) == balance }
    } else {
      played.play(move) catch _ { continue }
    }
  }

  expect progress.tally(played).owed == balances.values().sum()
}

test "a conductor who never joins anyone runs out of change on most days" {
  seed = each(0..5)
  finished = replay(seed, players.moves_until(seed, it => it.is_over, player: players.cashier))
  short_days = finished.remarks.filter(it => it.deed == :left_unpaid).map(it => it.day)
  expect Set.of(short_days).size >= 9
}
