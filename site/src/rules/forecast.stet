// What should come of sending word to two people. It goes by the stories that have been heard, and
// never by the ties, since those who aren't aboard may have news that it mustn't give away.
import ./cast { Person }
import ./chronicle { Chronicle, Story }
import ./game { Game }
import ./meeting { Chemistry, Prospect, Stage }
import ./progress
import ./ties { Pair }

// `spoken_for` and `granted` are in the cast's order.
pub data Forecast {
  before: Stage,
  after: Stage,
  has_gentle_company: Bool,
  spoken_for: List<Person>,
  granted: List<Person>,
}

// There's no forecast for two whose last note hasn't been heard of, unless it can change nothing.
pub fn about(couple: Pair, game: Game) -> Forecast? {
  spec is_settled = progress.stage_of(game.heard(), couple) is :friends | :hired | :engaged
  claim (result is none) == (game.has_unheard_note(couple) and not is_settled)
  claim if result is some(likely) { likely == if_sent_for(couple, game.heard()) }

  // The player is never told that two people stand where they no longer do.
  claim if result is some(likely) { likely.before == game.history().ties.stage(couple) }

  // Nor is the favor spent on what a note that's been given will bring anyway.
  claim if result is some(likely) and game.has_unheard_note(couple) {
    likely.after == likely.before and likely.granted.is_empty()
  }

  heard = game.heard()
  if game.awaits_news_of(couple) and not progress.stage_of(heard, couple).is_lasting { return none }

  spec stories = game.history().stories
  proof what_lasts_stays(game.history(), stories.size, couple)
  if not game.awaits_news_of(couple) {
    proof all_was_heard(stories, stories.size, couple)
  }

  if_sent_for(couple, heard)
}

internal fn if_sent_for(couple: Pair, heard: [Story]) -> Forecast {
  // Nobody is led to spend the favor on a fight, or on a wish that's granted already.
  claim result.after.tone != :trouble
  claim every person: Person {
    result.granted.has(person)
      == (couple.has(person)
        and result.after == progress.goal(person.need)
        and every story in heard { not progress.fulfills(story, person) })
  }

  claim every person: Person {
    result.spoken_for.has(person)
      == (couple.has(person) and couple.prospect() == :romance and any other: Pair {
        other != couple and other.has(person) and progress.stage_of(heard, other).is_commitment()
      })
  }

  both: List<Person> = [couple.first, couple.second]
  before = progress.stage_of(heard, couple)
  has_gentle_company = couple.would_fight(before)
  chemistry: Chemistry = if has_gentle_company { :calmed } else { couple.chemistry_in(both) }
  taken = both.filter(person => is_taken(heard, person, couple))
  hope: Prospect = if taken.is_empty() { couple.prospect() } else { :nothing }
  after = meeting.next_stage(before, chemistry, hope)
  Forecast {
    before,
    after,
    has_gentle_company,
    spoken_for: if couple.prospect() == :romance { taken } else { [] },
    granted: both.filter(
      person => after == progress.goal(person.need) and not progress.is_wish_granted(heard, person)
    ),
  }
}

// Whether this one of the couple has been heard to be committed to somebody else.
fn is_taken(heard: [Story], person: Person, couple: Pair) -> Bool {
  Person.all.any(
    other => not couple.has(other)
      and progress.stage_of(heard, ties.pair(person, other)).is_commitment()
  )
}

// If neither of the two has a story untold, the forecast is just what `Ties.meet` would make of
// them, in any group that has the gentle company that it counts on.
pub proof fn comes_true(history: Chronicle, couple: Pair, group: [Person]) {
  spec heard = history.stories.filter(story => story.teller is not none)
  spec likely = if_sent_for(couple, heard)
  spec stage = history.ties.stage(couple)

  require every story in history.stories {
    story.teller is not none or not story.couple.overlaps(couple)
  }

  require if likely.has_gentle_company {
    any person in group { person.temper == :gentle }
  }

  claim likely.before == stage
  claim likely.after
    == meeting.next_stage(stage, couple.chemistry_in(group), history.ties.prospect(couple))

  prove every other: Pair {
    if other.overlaps(couple) { progress.stage_of(heard, other) == history.ties.stage(other) }
  } by {
    if other.overlaps(couple) { all_was_heard(history.stories, history.stories.size, other) }
  }
}

// The stories that were told of a pair leave it where all of them do, unless one is untold.
proof fn all_was_heard(stories: [Story], count: Int, couple: Pair) {
  require 0 <= count <= stories.size
  require every story in stories { story.teller is not none or story.couple != couple }
  claim progress.stage_of(stories[..count].filter(story => story.teller is not none), couple)
    == chronicle.stage_after(stories, count, couple)

  if count > 0 { all_was_heard(stories, count - 1, couple) }
}

// Two who were heard to be friends, hired or engaged still are, whatever is untold.
proof fn what_lasts_stays(history: Chronicle, count: Int, couple: Pair) {
  require 0 <= count <= history.stories.size

  spec heard = history.stories[..count].filter(story => story.teller is not none)
  claim if progress.stage_of(heard, couple).is_lasting {
    chronicle.stage_after(history.stories, count, couple) == progress.stage_of(heard, couple)
  }

  if count > 0 { what_lasts_stays(history, count - 1, couple) }
}
