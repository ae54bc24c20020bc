// How a story comes to be heard, and what the views may know of the stories until then.
part of game

fn Game.hear_from(edit self, people: [Person]) {
  claim identical(self, Game { ..old self, chronicle: @chronicle, remarks: @remarks })
  claim @chronicle.stories.size == old @chronicle.stories.size
  claim chronicle.is_told_by(@chronicle.stories, old @chronicle.stories, people)

  for at, person in people {
    invariant chronicle.is_told_by(@chronicle.stories, old @chronicle.stories, people[..at])

    for story in @chronicle.hear_from(person) {
      if story.after != story.before and reputation.deed_behind(story.after) is some(deed) {
        @remarks.push(Remark { day: @day, person, deed })
      }
    }
  }
}

// The stories that the player has heard, oldest first. Views go by these, since the ties may be
// ahead of them. `prospect` and `objection_of` do go by the ties, and say why that's safe.
pub fn Game.heard(self) -> List<Story> {
  claim every story in result { story.teller is not none and @chronicle.stories.has(story) }
  claim every story in @chronicle.stories { story.teller is none or result.has(story) }
  claim result == @history().stories.filter(story => story.teller is not none)

  @chronicle.stories.filter(story => story.teller is not none)
}

pub fn Game.has_news(self, person: Person) -> Bool {
  @chronicle.stories.any(story => story.is_news_from(person))
}

// This gives nothing away, since the player handed over that note.
pub fn Game.awaits_news_of(self, couple: Pair) -> Bool {
  claim result == @has_unheard_note(couple)

  @chronicle.stories.any(story => story.couple == couple and story.teller is none)
    or @trip.is_carrying_together(couple.first, couple.second)
}

// These two are aboard with one note, or have got off with one and not told of it.
pub spec fn Game.has_unheard_note(self, couple: Pair) -> Bool {
  is_aboard_with_one = @trip.note_held_by(couple.first) is some(group)
    and @trip.note_held_by(couple.second) == group
    and @trip.note_taken_by(couple.first) is none
  is_aboard_with_one
    or any story in @chronicle.stories { story.couple == couple and story.teller is none }
}

// What these two could still be to each other. This goes by the ties, so ask it only about people
// who are aboard and have paid. They've told all their news, so it gives nothing away.
pub fn Game.prospect(self, couple: Pair) -> Prospect { @chronicle.ties.prospect(couple) }

// What has really happened, whatever the player has heard.
pub spec fn Game.history(self) -> Chronicle { @chronicle }
