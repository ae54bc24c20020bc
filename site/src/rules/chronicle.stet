// Every meeting so far, and where that has left each pair. The ties change only along with a story,
// so the two can't disagree.
import ./cast { Person }
import ./days { Day }
import ./meeting { Chemistry, Prospect, Stage }
import ./money { Note }
import ./route { Stop }
import ./ties { Pair, Ties }

// What came of two people's ten minutes. The player learns of it only once it has a `teller`.
pub data Story {
  day: Day,
  stop: Stop,
  note: Note,
  couple: Pair,
  group: List<Person>,
  chemistry: Chemistry,
  before: Stage,
  after: Stage,
  teller: Person? = none,
}

pub type Chronicle { pub readonly ties: Ties = Ties(), pub readonly stories: List<Story> = [] }
  // Each pair stands where its last story left it.
  claim every couple: Pair {
    @ties.stage(couple) == stage_after(@stories, @stories.size, couple)
  }
  // Each story picks up from the ones before it.
  claim every at in 0..@stories.size { follows_on(@stories, at) }
  // Only someone who was in a story tells it.
  claim every story in @stories {
    if story.teller is some(teller) { story.couple.has(teller) }
  }

// Where the first `count` stories leave this pair.
pub spec fn stage_after(stories: [Story], count: Int, couple: Pair) -> Stage {
  if not (0 < count <= stories.size) { return :strangers }
  last = stories[count - 1]
  if last.couple == couple { last.after } else { stage_after(stories, count - 1, couple) }
}

// What the first `count` stories leave this pair free to be to each other.
spec fn hope_after(stories: [Story], count: Int, couple: Pair) -> Prospect {
  is_taken = any other: Pair {
    other != couple
      and other.overlaps(couple)
      and stage_after(stories, count, other).is_commitment()
  }

  if is_taken { :nothing } else { meeting.prospect(couple.first.need, couple.second.need) }
}

// The brief's rule: a story goes by the pair's earlier meetings, temperaments and needs.
spec fn follows_on(stories: [Story], at: Int) -> Bool {
  story = stories.get(at) else return false
  story.before == stage_after(stories, at, story.couple)
    and story.chemistry == story.couple.chemistry_in(story.group)
    and story.after
      == meeting.next_stage(story.before, story.chemistry, hope_after(stories, at, story.couple))
}

pub fn Chronicle.new() -> Chronicle {
  claim result.stories.is_empty()

  Chronicle {}
}

// Sends a group off with its note, so that every two of them meet.
pub fn Chronicle.send_off(edit self, day: Day, stop: Stop, note: Note, group: [Person]) {
  claim adds_to(@stories, old @stories)
  claim every story in @stories[old @stories.size..] {
    story.is_about(day, stop, note, group) and story.couple.is_among(group)
  }

  claim every couple: Pair {
    meetings(@stories, day, couple)
      == meetings(old @stories, day, couple) + (if couple.is_among(group) { 1 } else { 0 })
  }

  couples = ties.pairs_among(group)
  for at, couple in couples {
    // Each pair that has had its turn has met once more.
    invariant every it: Pair {
      meetings(@stories, day, it)
        == meetings(old @stories, day, it) + couples[..at].count(other => other == it)
    }

    @meet(day, stop, note, couple, group)
  }
}

fn Chronicle.meet(edit self, day: Day, stop: Stop, note: Note, couple: Pair, group: [Person]) {
  claim @stories.size == old @stories.size + 1
    and @stories == old @stories + [@stories[old @stories.size]]
  claim @stories[old @stories.size].is_about(day, stop, note, group)
    and @stories[old @stories.size].couple == couple

  spec earlier = @stories
  before = @ties.stage(couple)

  // The ties and the stories agree on what these two are still free to be.
  prove @ties.prospect(couple) == hope_after(earlier, earlier.size, couple)
  @ties.meet(couple, group)
  chemistry = couple.chemistry_in(group)
  after = @ties.stage(couple)
  @stories.push(Story { day, stop, note, couple, group, chemistry, before, after })
  proof history_stands(earlier, @stories)
}

// Has this person tell the stories of theirs that nobody has told yet, and returns those.
pub fn Chronicle.hear_from(edit self, person: Person) -> List<Story> {
  claim @stories == old @stories.map(story => story.told_by(person))
  claim every day: Day {
    every couple: Pair {
      meetings(@stories, day, couple) == meetings(old @stories, day, couple)
    }
  }

  spec earlier = @stories
  news = @stories.filter(story => story.is_news_from(person))
  @stories = @stories.map(story => story.told_by(person))
  proof history_stands(earlier, @stories)
  news
}

pub fn Story.is_news_from(self, person: Person) -> Bool { @teller is none and @couple.has(person) }

fn Story.told_by(self, person: Person) -> Story {
  if @is_news_from(person) { Story { ..self, teller: person } } else { self }
}

// Says that this is an untold story of this group's outing.
spec fn Story.is_about(self, day: Day, stop: Stop, note: Note, group: [Person]) -> Bool {
  (@day, @stop, @note) == (day, stop, note) and @group == group and @teller is none
}

// How many times this pair met on this day.
pub spec fn meetings(stories: [Story], day: Day, couple: Pair) -> Int {
  stories.count(story => story.day == day and story.couple == couple)
}

// Says that `later` begins with the very same stories, tellers and all.
pub spec fn adds_to(later: [Story], earlier: [Story]) -> Bool {
  earlier.size <= later.size and later[..earlier.size] == earlier
}

// Says that these people have told all their news, and that nothing else has been told.
pub spec fn is_told_by(later: [Story], earlier: [Story], people: [Person]) -> Bool {
  begins_with(later, earlier) and every at, story in earlier {
    if story.teller is none
        and (people.has(story.couple.first) or people.has(story.couple.second)) {
      later[at].teller is some(teller) and people.has(teller)
    } else {
      later[at].teller == story.teller
    }
  }
}

// Says that `later` begins with the same stories, whoever has told them since.
pub spec fn begins_with(later: [Story], earlier: [Story]) -> Bool {
  earlier.size <= later.size
    and every at, story in earlier { later[at] == Story { ..story, teller: later[at].teller } }
}

// Telling a story or adding one doesn't change what led up to the earlier ones.
proof fn history_stands(earlier: [Story], later: [Story]) {
  require begins_with(later, earlier)
  claim every couple: Pair {
    stage_after(later, earlier.size, couple) == stage_after(earlier, earlier.size, couple)
  }

  claim every at in 0..earlier.size { follows_on(later, at) == follows_on(earlier, at) }

  prove every count in 0..=earlier.size {
    every couple: Pair {
      stage_after(later, count, couple) == stage_after(earlier, count, couple)
    }
  }
}
