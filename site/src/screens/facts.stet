// What someone is looking for, or who they found.
import ../rules/cast { Person }
import ../rules/chronicle { Story }
import ../rules/progress
import ../words/people

pub fn as_it_stands(person: Person, heard: [Story]) -> Text {
  progress.wish_granted_by(heard, person).map(by => people.wish_granted(person.need, by))
    else people.wish(person.need)
}

pub view Wish(person: Person, heard: [Story]) {
  <span class="wish" class.is-granted={progress.is_wish_granted(heard, person)}>
    {as_it_stands(person, heard)}
  </span>
}
