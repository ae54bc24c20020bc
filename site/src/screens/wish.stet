// What someone is looking for, or who they found.
import ../rules/cast { Person }
import ../rules/chronicle { Story }
import ../rules/progress
import ../words/people

pub view Wish(person: Person, heard: [Story]) {
  if progress.wish_granted_by(heard, person) is some(other) {
    <span class="wish is-granted">{people.wish_granted(person.need, other)}</span>
  } else {
    <span class="wish">{people.wish(person.need)}</span>
  }
}
