import ../rules/game { Game, send_off }

fn story_of(a: Person, b: Person, before: Stage, group: List<Person>) -> Story {
  couple = ties.pair(a, b)
  chemistry = couple.chemistry_in(group)
  after = meeting.next_stage(before, chemistry, couple.prospect())
  Story { day: :market, stop: :yaba, note: :thousand, couple, group, chemistry, before, after }
}

test "everyone who can find work or love has their own words for each step" {
  for person in Person.all {
    stages: List<Stage> = match person.need {
      :work(_) | :worker(_) => [:on_trial, :hired]
      :husband | :wife => [:smitten, :courting, :engaged]
      :company => []
    }

    expect stages.all(stage => own_words(person, stage) is not none)
  }
}

test "a quote names the other person" (teller: Person, other: Person, before: Stage) {
  if teller == other { return }
  expect quote(story_of(teller, other, before, [teller, other]), teller).contains(other.label)
}

test "the reason names the tempers, and whoever kept the peace" {
  expect reason(story_of(:chief, :alhaja, :strangers, [:chief, :alhaja]))
    == "Proud and fiery clash, and nobody gentle was there."
  expect reason(story_of(:chief, :alhaja, :feud, [:chief, :alhaja, :musa]))
    == "Proud and fiery would have clashed, but Musa kept the peace."
}

fn reason_after(a: Person, b: Person, before: Stage) -> Text {
  reason(story_of(a, b, before, [a, b]))
}

test reason_after {
  :tunde, :chief, :on_trial => "Chief Okafor needed a bookkeeper, and Tunde needed the work. The trial went well."
  :femi, :zainab, :smitten  => "They both hope to marry, were smitten already, and neither was spoken for. One more meeting might bring a ring."
  :femi, :zainab, :courting => "They both hoped to marry, and were courting already. This meeting brought the ring."
  :terna, :musa, :friendly  => "Terna wanted company, and they had got talking before. This meeting made it last."
  :femi, :musa, :friendly   => "There was no job or romance in it, but they had got talking before. This meeting made it last."
  :tunde, :chief, :hired    => "They already work together, so there was nothing to settle."
  :femi, :zainab, :engaged  => "They're already engaged, so there was nothing to ask."
  :terna, :musa, :friends   => "They're already friends, and that's for good."
}

test "a reason that doesn't look ahead loses only its sentence about a later meeting" {
  (a, b, before, expected) = each(
    (Person.tunde, Person.chief, Stage.strangers, "Shy and proud are slow to talk."),
    (:femi, :musa, :strangers, "They got talking."),
    (:musa, :funke, :strangers, "One needs work and the other a worker."),
    (:femi, :zainab, :strangers, "They're both looking for love."),
    (
      :femi,
      :zainab,
      :smitten,
      "They both hope to marry, were smitten already, and neither was spoken for.",
    ),
  )
  story = story_of(a, b, before, [a, b])
  expect reason(story, looks_ahead: false) == expected and reason(story).starts_with("{expected} ")
}

// What a reason has to mention to explain this step, for two who have Musa along.
fn grounds_for(story: Story) -> Str {
  would_clash = meeting.chemistry(story.couple.first.temper, story.couple.second.temper) == :clash
  match (story.before, story.after) {
    (:strangers, _) if would_clash => "would have clashed, but Musa kept the peace."
    (:strangers, :nodding) => "are slow to talk."
    (:strangers | :nodding, :friendly) => "They got talking."
    (:strangers | :nodding, :on_trial) => "One needs work and the other a worker."
    (:strangers | :nodding, :smitten) => "both looking for love."
    (:friendly, :friends) => "they had got talking before."
    (:on_trial, :hired) => "needed the work. The trial went well."
    (:smitten, :courting) => "were smitten already"
    (:courting, :engaged) => "were courting already."
    (:friends, :friends) => "already friends"
    (:hired, :hired) => "already work together"
    (:engaged, :engaged) => "already engaged"
    else => panic("that's no step toward something that lasts")
  }
}

test "every two who can meet have a reason for each step to something that lasts" {
  for couple in ties.pairs_among(Person.all) {
    group: List<Person> = [couple.first, couple.second, :musa]
    var stage = Stage.strangers
    for _ in 0..5 {
      story = story_of(couple.first, couple.second, stage, group)
      stage = story.after
      expect reason(story).contains(grounds_for(story))
    }

    expect stage.is_lasting
  }
}

fn last_heard_of(played: Game, a: Person, b: Person) -> Story {
  played.heard().last_where(story => story.couple == ties.pair(a, b)) else panic("they have met")
}

test "two who need each other make a truce alone, and then there's no peace to keep" {
  var played = Game(1)
  send_off(edit played, [:ekaette, :mama_ejima], times: 2, teller: :ekaette)
  truce = last_heard_of(played, :ekaette, :mama_ejima)
  expect truce.after == :truce
  expect quote(truce, :ekaette) == "I've forgiven Mama Ejima. Small. We even shook hands."
  expect reason(truce) == "They had quarreled, but each has what the other is looking for."

  send_off(edit played, [:ekaette, :mama_ejima, :musa], teller: :ekaette)
  expect reason(last_heard_of(played, :ekaette, :mama_ejima))
    == "One needs work and the other a worker. One more meeting would settle it."
}

test "the smitten become friends once one of them is courting somebody else" {
  var played = Game(1)
  send_off(edit played, [:femi, :zainab], teller: :femi)
  send_off(edit played, [:zainab, :ibrahim], times: 3, teller: :zainab)
  expect played.heard().map(it => it.after) == [:smitten, :nodding, :smitten, :courting]

  send_off(edit played, [:femi, :zainab], teller: :femi)
  story = last_heard_of(played, :femi, :zainab)
  expect story.after == :friends
  expect quote(story, :femi)
    == "Zainab and I had a long talk. Somebody's heart has gone elsewhere, so we'll be friends."
  expect reason(story) == "It might have been love, but one of them is spoken for."
}
