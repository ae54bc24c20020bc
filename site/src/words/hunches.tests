import ../rules/game { send_off, tell_news }

// The lines for these two, which are the same whichever of them was chosen first.
fn lines(played: Game, a: Person, b: Person) -> List<Text> {
  expect for_send_word(a, b, played) == for_send_word(b, a, played)
  for_send_word(a, b, played)
}

test "two fiery people need someone gentle to start a job trial, and nobody to finish it" {
  var played = Game(1)
  expect lines(played, :ekaette, :mama_ejima)
    == ["Now: Strangers", "Should bring: Job trial, with someone gentle along"]
  send_off(edit played, [:ekaette, :mama_ejima, :musa], teller: :ekaette)
  expect lines(played, :ekaette, :mama_ejima)
    == ["Now: Job trial", "Should bring: Hired", "Would grant a wish for Ekaette and Mama Ejima"]
}

test "the shy and the proud are slow to talk, though they need each other" {
  expect lines(Game(1), :tunde, :chief) == ["Now: Strangers", "Should bring: On nodding terms"]
}

test "a feud needs someone gentle, and a truce doesn't" {
  var played = Game(1)
  send_off(edit played, [:alhaja, :sergeant], times: 2, teller: :alhaja)
  expect lines(played, :alhaja, :sergeant)
    == ["Now: Feud", "Should bring: Truce, with someone gentle along"]
  send_off(edit played, [:alhaja, :sergeant, :musa], teller: :alhaja)
  expect lines(played, :alhaja, :sergeant) == ["Now: Truce", "Should bring: Friendly"]
}

test "word brings someone gentle to a quarrel, even between two who need each other" {
  var played = Game(1)
  send_off(edit played, [:ekaette, :mama_ejima], teller: :ekaette)
  expect lines(played, :ekaette, :mama_ejima)
    == ["Now: Quarrel", "Should bring: Truce, with someone gentle along"]
}

test "a friendship grants a wish only to the one who has no friend yet" {
  var played = Game(1)
  send_off(edit played, [:pa_coker, :terna], times: 2, teller: :pa_coker)
  send_off(edit played, [:pa_coker, :sergeant], teller: :pa_coker)
  expect lines(played, :pa_coker, :sergeant)
    == ["Now: Friendly", "Should bring: Friends", "Would grant a wish for Sergeant Bassey"]
}

test "the smitten should court, unless either is spoken for" {
  var played = Game(1)
  send_off(edit played, [:femi, :zainab], teller: :femi)
  expect lines(played, :femi, :zainab) == ["Now: Smitten", "Should bring: Courting"]
  send_off(edit played, [:zainab, :ibrahim], times: 4, teller: :zainab)
  expect lines(played, :zainab, :ibrahim) == ["Now: Engaged", "Should bring: nothing new"]
  expect lines(played, :femi, :zainab)
    == ["Now: Smitten", "Should bring: Friends", "Zainab is spoken for"]

  send_off(edit played, [:femi, :ngozi, :musa], times: 2, teller: :femi)
  expect lines(played, :femi, :ngozi)
    == ["Now: Courting", "Should bring: Engaged", "Would grant a wish for Ngozi and Femi"]
  expect lines(played, :femi, :zainab)
    == ["Now: Smitten", "Should bring: Friends", "Femi and Zainab are spoken for"]

  // That's said only between someone who wants a husband and someone who wants a wife.
  expect lines(played, :femi, :ibrahim) == ["Now: Strangers", "Should bring: Friendly"]
  send_off(edit played, [:femi, :zainab], teller: :femi)
  expect lines(played, :femi, :zainab)
    == ["Now: Friends", "Should bring: nothing new", "Femi and Zainab are spoken for"]
}

test "a meeting brings the hired nothing new, and a job leaves nobody spoken for" {
  var played = Game(1)
  send_off(edit played, [:blessing, :alhaja], times: 2, teller: :blessing)
  expect lines(played, :blessing, :alhaja) == ["Now: Hired", "Should bring: nothing new"]
  expect lines(played, :blessing, :femi) == ["Now: Strangers", "Should bring: Friendly"]
}

test "strangers who have shared a note read the same however it went, until one of them tells" {
  (other, outcome) = each((Person.musa, "Friendly"), (Person.ngozi, "Quarrel"))
  var played = Game(1)
  send_off(edit played, [:chief, other])
  expect lines(played, :chief, other)
    == ["Last heard: Strangers", "They've shared a note since, so wait for their news"]
  tell_news(edit played, other)
  expect lines(played, :chief, other)[0] == "Now: {outcome}"
}

test "two who are known to be hired keep their lines, though they've shared a note since" {
  var played = Game(1)
  send_off(edit played, [:blessing, :alhaja], times: 2, teller: :blessing)
  send_off(edit played, [:blessing, :alhaja])
  expect lines(played, :blessing, :alhaja) == ["Now: Hired", "Should bring: nothing new"]
}

test "a note that one of them shared with somebody else changes no line" {
  var played = Game(1)
  send_off(edit played, [:femi, :zainab], teller: :femi)
  send_off(edit played, [:zainab, :ibrahim], times: 3)
  expect lines(played, :femi, :zainab) == ["Now: Smitten", "Should bring: Courting"]
}

test "one person chosen twice has no lines" { expect lines(Game(1), :femi, :femi).is_empty() }

test "on the bus, each two strangers get a hunch, and someone gentle keeps the peace" {
  expect on_the_bus([:ekaette, :mama_ejima, :musa], Game(1)) == [
    Hunch { text: "Musa and Ekaette should get on." },
    Hunch { text: "Musa and Mama Ejima should get on." },
    Hunch { text: "Musa will keep the peace between Ekaette and Mama Ejima." },
  ]
  expect on_the_bus([:tunde, :chief], Game(1))
    == [Hunch { text: "Tunde and Chief Okafor will be slow to talk." }]
}

test "on the bus, a quarrel is a warning unless the two need each other" {
  var played = Game(1)
  send_off(edit played, [:ekaette, :mama_ejima], teller: :ekaette)
  send_off(edit played, [:chief, :alhaja], teller: :chief)
  expect on_the_bus([:ekaette, :mama_ejima], played)
    == [Hunch { text: "Ekaette and Mama Ejima have quarreled, but they need each other." }]
  expect on_the_bus([:chief, :alhaja], played)
    == [Hunch { text: "Chief Okafor and Alhaja Risi are still at odds.", is_trouble: true }]
}
