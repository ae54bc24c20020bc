// The favor that someone owes or has done, and the buttons that call it in.
import ../rules/cast { Person }
import ../rules/favors { Favor, Request }
import ../rules/game { Game }
import ../rules/money { Note, naira }
import ../rules/trip { Seat }
import ../session
import ../words/thanks
import ./word

fn ask(person: Person, request: Request) { session.play(:favor(Favor { person, request })) }

pub view FavorStatus(person: Person, game: Game) {
  if game.favor_used_by(person) is not none {
    <p class="favor-status is-used">"Favor used: {thanks.favor_of(person)}"</p>
  } else if game.has_earned_favor(person) {
    <p class="favor-status">"Owes you a favor: {thanks.favor_of(person)}"</p>
  }
}

// The foot of a passenger's card.
pub view FavorRow(seat: Seat, game: Game) {
  live person = seat.ticket.person
  live used = game.favor_used_by(@person)

  if not game.has_earned_favor(@person) { return }
  <div class="favor" aria-live="polite">
    if @used is none and seat.is_aboard_at(game.trip.stop) {
      <p class="favor-status">"Owes a favor"</p>
      <FavorButtons person={@person}/>
    } else {
      <FavorStatus person={@person} game={game}/>
      if @used?.day == game.day { <q>{thanks.line(@person)}</q> }
    }
  </div>
}

// These are never disabled, so that a favor that's refused can say why.
view FavorButtons(person: Person) {
  match favors.kind_for(person.need) {
    :break_note => for note in Note.all.filter(it => it.broken() is not none) {
      <button
        class="small"
        aria-label="Break {naira(note.value)}, as {person.label}'s favor"
        on.click={ask(person, :break_note(note))}
      >
        "Break {naira(note.value)}"
      </button>
    }
    :keep_change => <button
      class="small"
      aria-label="Keep the change, as {person.label}'s favor"
      on.click={ask(person, :keep_change)}
    >
      "Keep the change"
    </button>
    :send_word => <button
      class="small"
      aria-label="Send word, as {person.label}'s favor"
      on.click={word.ask(person)}
    >
      "Send word…"
    </button>
  }
}
