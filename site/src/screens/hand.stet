// The notes that the conductor is holding. Pressing one hands it to whoever has been picked.
import ../art/banknote { Banknote }
import ../notices
import ../picking
import ../rules/joining { Payment, Plan }
import ../rules/money { Count, Note, Wad, naira }
import ../rules/trip { Trip }
import ../session

const most_notes_drawn = 5

fn hand_over(note: Note) {
  match picking.people {
    [] => notices.show("First pick a passenger who is owed change.")
    [person] => session.play(:give(Payment { person, notes: Wad.single(note) }))
    else => if session.play(:join(Plan { people: picking.people, top_ups: [], note })) {
      picking.clear()
    }
  }
}

pub view Hand(trip: Trip) {
  <h2>"In your hand" <span class="total">{naira(trip.till.hand.value())}</span></h2>
  <div class="piles">
    for note in Note.all { <Pile note={note} count={trip.till.hand.count(note)}/> }
  </div>
}

view Pile(note: Note, count: Count) {
  <button
    class="pile plain"
    class.is-empty={count == 0}
    disabled={count == 0}
    aria-label="Hand over {naira(note.value)}"
    aria-description="You have {count}"
    on.click={hand_over(note)}
  >
    <svg viewBox="-2 -14 136 78" aria-hidden="true">
      for depth in reverse 0..count.clamp(1, most_notes_drawn) {
        <g transform="translate({depth * 3} {depth * -3})"><Banknote note={note}/></g>
      }
    </svg>
    <span class="count">{count}</span>
  </button>
}
