// Naming the two regulars whom someone will send word to.
import widgets/dialog
import ../notices
import ../picking
import ../rules/cast { Person }
import ../rules/chronicle { Story }
import ../rules/favors { Favor }
import ../rules/game { Game }
import ../session
import ../words/hunches
import ../words/refusals
import ./facts

// Someone who would refuse says so at once, before the player has gone to the trouble of choosing.
pub fn ask(sender: Person) {
  if session.current.objection_of(sender) is some(objection) {
    notices.show(refusals.explain_objection(objection), kind: :warning)
  } else {
    picking.set_sender(sender)
  }
}

pub view WordDialog(sender: Person, game: Game) {
  var one: Person? = none
  var other: Person? = none

  fn send() {
    (some(a), some(b)) = (@one, @other) else return
    if session.play(:favor(Favor { person: sender, request: :send_word(a, b) })) {
      picking.set_sender(none)
    }
  }

  <dialog.Dialog class="word" aria-labelledby="word-title" on.close={picking.set_sender(none)}>
    <h2 id="word-title">"Whom should {sender.label} send for?"</h2>
    <p>
      "On the next working day, both will ride to one stop, and neither will have the exact fare."
    </p>
    <form on.submit={send()}>
      <Choice label="Send word to" person={edit @one} heard={game.heard()}/>
      <Choice label="And to" person={edit @other} heard={game.heard()}/>
      // This is there while it's empty too, or a screen reader would miss the first lines.
      <div class="word-hunch" aria-live="polite" aria-atomic="true">
        if (@one, @other) is (some(a), some(b)) {
          for line in hunches.for_send_word(a, b, game) { <p>{line}</p> }
        }
      </div>
      <footer>
        <button type="button" on.click={picking.set_sender(none)}>"Not now"</button>
        <button class="primary" disabled={@one is none or @other is none}>"Send word"</button>
      </footer>
    </form>
  </dialog.Dialog>
}

view Choice(label: Str, edit person: Person?, heard: [Story]) {
  <label>
    {label}
    <select value={edit @person}>
      <option value="">"Choose someone"</option>
      for regular in Person.all {
        <option value={regular.name}>{describe(regular, heard)}</option>
      }
    </select>
  </label>
}

fn describe(person: Person, heard: [Story]) -> Text {
  "{person.label} ({person.temper.name}): {facts.wish(person, heard).text}"
}
