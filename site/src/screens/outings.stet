// The groups who have got off with one note between them.
import ../art/banknote { Notes }
import ../art/portrait { Portrait }
import ../rules/game { Game }
import ../rules/money { Wad, naira }
import ../rules/route { Stop }
import ../words/errands
import ../words/people

pub view Outings(game: Game, stop: Stop) {
  for group, shared in game.trip.shared_notes key group {
    if shared.stop != stop { continue }
    members = game.trip.holders(group)
    <div class="outing">
      <div class="faces">
        for person in members { <Portrait person={person}/> }
        <Notes wad={Wad.single(shared.note)}/>
      </div>
      <p>
        "{people.names(members)} spend ten minutes at {stop.label} breaking {naira(shared.note.value)}. They try {errands.errand(game.day, stop)}."
      </p>
    </div>
  }
}
