import ./players

fn played_well(seed: Int) -> Game {
  game.replay(seed, players.moves_until(seed, it => it.is_over))
}

test "a careful conductor can grant most wishes, and sometimes all of them" {
  tallies = List.filled_by(12, seed => tally(played_well(seed)))
  expect tallies.all(it => it.wishes >= 10) and tallies.any(it => it.wishes == 16)
}
