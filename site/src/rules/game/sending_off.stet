// Who meets whom: each group goes off with its note as the bus reaches its stop.
part of game

// Sends off every group whose stop the bus is at.
fn send_off_all(edit history: Chronicle, day: Day, today: Trip) {
  claim chronicle.adds_to(history.stories, old history.stories)
  claim every story in history.stories[old history.stories.size..] { is_fresh(story, day, today) }
  claim every couple: Pair {
    chronicle.meetings(history.stories, day, couple)
      == chronicle.meetings(old history.stories, day, couple)
        + (if is_leaving(today, couple, today.shared_notes.size) { 1 } else { 0 })
  }

  for group, shared in today.shared_notes {
    invariant chronicle.adds_to(history.stories, old history.stories)
    invariant every story in history.stories[old history.stories.size..] {
      is_fresh(story, day, today)
    }

    invariant every couple: Pair {
      chronicle.meetings(history.stories, day, couple)
        == chronicle.meetings(old history.stories, day, couple)
          + (if is_leaving(today, couple, group) { 1 } else { 0 })
    }

    if shared.stop == today.stop {
      history.send_off(day, shared.stop, shared.note, today.holders(group))
    }
  }
}

// Whether these two get off at this stop with one of the first `count` shared notes.
spec fn is_leaving(today: Trip, couple: Pair, count: Int) -> Bool {
  group = today.note_held_by(couple.first) else return false
  group < count
    and today.note_held_by(couple.second) == group
    and today.shared_notes.get(group)?.stop == today.stop
}

// Says that this is an untold story of two people who have just got off with one note.
spec fn is_fresh(story: Story, day: Day, today: Trip) -> Bool {
  story.day == day
    and story.teller is none
    and story.stop == today.stop
    and is_true_to(story, today)
    and went_together(today, story.couple)
}

spec fn went_together(today: Trip, couple: Pair) -> Bool {
  today.note_taken_by(couple.first) is some(group) and today.note_taken_by(couple.second) == group
}

spec fn is_true_to(story: Story, today: Trip) -> Bool {
  group = today.note_taken_by(story.couple.first) else return false
  today.shared_notes.get(group) == SharedNote { note: story.note, stop: story.stop }
    and every person: Person {
      story.group.has(person) == (today.note_taken_by(person) == group)
    }
}
