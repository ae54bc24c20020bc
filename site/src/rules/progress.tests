import ./players

fn played_well(seed: Int) -> Game {
  game.replay(seed, players.moves_until(seed, it => it.is_over))
}

test "a careful conductor can grant most wishes, and sometimes all of them" {
  tallies = List.filled_by(12, seed => tally(played_well(seed)))
  expect tallies.all(it => it.wishes >= 10) and tallies.any(it => it.wishes == 16)
}

test "by the last Sunday, every story has been told by someone who was in it" {
  finished = played_well(1)
  expect finished.chronicle.stories.size > 20
  expect finished.chronicle.stories.all(
    story => story.teller is some(teller) and story.couple.has(teller)
  )
}
