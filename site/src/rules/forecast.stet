// What should come of sending word to two people. It goes by the stories that have been heard, and
// never by the ties, since those who aren't aboard may have news that it mustn't give away.
import ./cast { Person }
import ./chronicle { Story }
import ./meeting { Chemistry, Prospect, Stage }
import ./progress
import ./ties { Pair }

// `spoken_for` and `granted` are in the cast's order.
pub data Forecast {
  before: Stage,
  after: Stage,
  has_gentle_company: Bool,
  spoken_for: List<Person>,
  granted: List<Person>,
}

pub fn if_sent_for(couple: Pair, heard: [Story]) -> Forecast {
  both: List<Person> = [couple.first, couple.second]
  before = progress.stage_of(heard, couple)
  has_gentle_company = couple.would_fight(before)
  chemistry: Chemistry = if has_gentle_company { :calmed } else { couple.chemistry_in(both) }
  taken = both.filter(person => is_taken(heard, person, couple))
  hope: Prospect = if taken.is_empty() { couple.prospect() } else { :nothing }
  after = meeting.next_stage(before, chemistry, hope)
  Forecast {
    before,
    after,
    has_gentle_company,
    spoken_for: if couple.prospect() == :romance { taken } else { [] },
    granted: both.filter(
      person => after == progress.goal(person.need)
        and progress.wish_granted_by(heard, person) is none
    ),
  }
}

// Whether this one of the couple has been heard to be committed to somebody else.
fn is_taken(heard: [Story], person: Person, couple: Pair) -> Bool {
  Person.all.any(
    other => not couple.has(other)
      and progress.stage_of(heard, ties.pair(person, other)).is_commitment()
  )
}
