// The regulars in a ring, with a line between each two who have met.
import math { tau }
import ../rules/cast { Person }
import ../rules/chronicle { Story }
import ../rules/meeting { Tone }
import ../rules/progress
import ../rules/ties { Pair }
import ./portrait { Portrait }

// The ring is drawn in a square of 100 units.
const center = 50.0
const radius = 42.0

fn place(person: Person) -> (F64, F64) {
  angle = tau * F64(Int(person)) / F64(Person.all.size)
  (center + radius * angle.sin(), center - radius * angle.cos())
}

// A line bends toward the center, so that one between neighbors isn't hidden behind them.
fn curve(couple: Pair) -> Text {
  (from, to) = (place(couple.first), place(couple.second))
  "M{from.0} {from.1} Q{bent(from.0, to.0)} {bent(from.1, to.1)} {to.0} {to.1}"
}

fn bent(from: F64, to: F64) -> F64 { center + ((from + to) / 2.0 - center) * 0.25 }

table legend(tone: Tone) -> Str {
  :neutral    => "Acquainted"
  :friendship => "Friendship"
  :work       => "Work"
  :love       => "Love"
  :trouble    => "Trouble"
}

pub view Web(heard: [Story], selected: Person?, on.select: Person) {
  <figure class="web">
    <div class="ring">
      <svg viewBox="0 0 100 100" aria-hidden="true">
        for story in progress.latest(heard) key story.couple {
          <path
            class="thread tone-{story.after.tone.name}"
            class.is-lasting={story.after.is_lasting}
            class.is-dimmed={selected is some(person) and not story.couple.has(person)}
            data-tie="{story.couple.first.name} {story.couple.second.name} {story.after.name}"
            d={curve(story.couple)}
          />
        }
      </svg>
      for person in Person.all {
        (x, y) = place(person)
        is_granted = progress.is_wish_granted(heard, person)
        <button
          class="plain knot"
          class.is-granted={is_granted}
          style.left="{x}%"
          style.top="{y}%"
          aria-label="About {person.label}"
          aria-pressed={selected == person}
          on.click={on.select(person)}
        >
          <Portrait person={person} mood={if is_granted { :glad } else { :calm }}/>
          <span>{person.label}</span>
        </button>
      }
    </div>
    <figcaption>
      for tone in Tone.all { <span class="key tone-{tone.name}">{legend(tone)}</span> }
      <small>"A solid line is there for good, and a tick is a wish granted."</small>
    </figcaption>
  </figure>
}
