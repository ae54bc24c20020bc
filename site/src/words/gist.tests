fn story_of(a: Person, b: Person, before: Stage, group: List<Person>) -> Story {
  couple = ties.pair(a, b)
  chemistry = couple.chemistry_in(group)
  after = meeting.next_stage(before, chemistry, couple.prospect())
  Story { day: :market, stop: :yaba, note: :thousand, couple, group, chemistry, before, after }
}

test "everyone who can find work or love has their own words for each step" {
  for person in Person.all {
    stages: List<Stage> = match person.need {
      :work(_) | :worker(_) => [:on_trial, :hired]
      :husband | :wife => [:smitten, :courting, :engaged]
      :company => []
    }

    expect stages.all(stage => own_words(person, stage) is not none)
  }
}

test "a quote names the other person" (teller: Person, other: Person, before: Stage) {
  if teller == other { return }
  expect quote(story_of(teller, other, before, [teller, other]), teller).contains(other.label)
}

test "the reason names the tempers, and whoever kept the peace" {
  expect reason(story_of(:chief, :alhaja, :strangers, [:chief, :alhaja]))
    == "Proud and fiery clash, and nobody gentle was there."
  expect reason(story_of(:chief, :alhaja, :feud, [:chief, :alhaja, :musa]))
    == "Proud and fiery would have clashed, but Musa kept the peace."
}
