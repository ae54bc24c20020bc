// The notes that the conductor is holding.
import ../art/banknote { Banknote }
import ../rules/money { Count, Note, naira }
import ../rules/trip { Trip }

const most_notes_drawn = 5

pub view Hand(trip: Trip) {
  <h2>"In your hand" <span class="total">{naira(trip.till.hand.value())}</span></h2>
  <div class="piles">
    for note in Note.all { <Pile note={note} count={trip.till.hand.count(note)}/> }
  </div>
}

view Pile(note: Note, count: Count) {
  <div class="pile" class.is-empty={count == 0}>
    <svg viewBox="-2 -14 136 78" aria-hidden="true">
      for depth in reverse 0..count.clamp(1, most_notes_drawn) {
        <g transform="translate({depth * 3} {depth * -3})"><Banknote note={note}/></g>
      }
    </svg>
    <span class="count">{count}</span>
  </div>
}
