// Naming the two regulars whom someone will send word to.
import widgets/dialog
import widgets/toasts
import ../art/portrait { Portrait }
import ../picking
import ../rules/cast { Person }
import ../rules/favors { Favor }
import ../rules/game { Game }
import ../session
import ../words/refusals
import ./rider_card { TemperTag }
import ./wish { Wish }

// Someone who would refuse says so at once, before the player has gone to the trouble of choosing.
pub fn ask(sender: Person) {
  if session.current.objection_of(sender) is some(objection) {
    toasts.show(refusals.explain_objection(objection), kind: :warning)
  } else {
    picking.set_sender(sender)
  }
}

pub view WordDialog(sender: Person, game: Game) {
  var one: Person? = none
  var other: Person? = none

  fn send() {
    (some(a), some(b)) = (@one, @other) else return
    if session.play(:favor(Favor { person: sender, request: :send_word(a, b) })) {
      picking.set_sender(none)
    }
  }

  <dialog.Dialog class="word" aria-labelledby="word-title" on.close={picking.set_sender(none)}>
    <h2 id="word-title">"Whom should {sender.label} send for?"</h2>
    <p>
      "On the next working day, both will ride to one stop, and neither will have the exact fare."
    </p>
    <form on.submit={send()}>
      <Choice label="Send word to" person={edit @one} game={game}/>
      <Choice label="And to" person={edit @other} game={game}/>
      <footer>
        <button type="button" on.click={picking.set_sender(none)}>"Not now"</button>
        <button class="primary" disabled={@one is none or @other is none}>"Send word"</button>
      </footer>
    </form>
  </dialog.Dialog>
}

view Choice(label: Str, edit person: Person?, game: Game) {
  <div class="choice">
    <label>
      {label}
      <select value={edit @person}>
        <option value="">"Choose someone"</option>
        for regular in Person.all { <option value={regular.name}>{regular.label}</option> }
      </select>
    </label>
    if @person is some(chosen) {
      <Portrait person={chosen}/>
      <div class="about">
        <span><TemperTag temper={chosen.temper}/></span>
        <Wish person={chosen} heard={game.heard()}/>
      </div>
    }
  </div>
}
