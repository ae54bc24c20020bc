// What can be done with the passengers who have been picked.
import ../art/banknote { Notes }
import ../picking
import ../rules/game { Game }
import ../rules/joining { Plan }
import ../rules/money { Wad, naira }
import ../rules/trip { Seat }
import ../session
import ../words/hunches

pub view Proposal(game: Game) {
  <div class="proposal" aria-live="polite">
    match picking.chosen {
      [] => <p class="prompt">"To join people, pick two or more who get off at the same stop."</p>
      [seat] => <p class="prompt">
        "Pick someone else for {seat.ticket.to.label} to join with {seat.ticket.person.label}, or press a note to pay it toward the {naira(seat.owed())}."
      </p>
      else => <GroupOffer game={game} group={picking.chosen}/>
    }
  </div>
}

view GroupOffer(game: Game, group: [Seat]) {
  live members = group.map(seat => seat.ticket.person)
  live amounts = group.map(seat => seat.owed())

  <p class="sum">
    "{@amounts.map(amount => naira(amount)).join(" + ")} = " <b>{naira(@amounts.sum())}</b>
  </p>
  <ul class="hunches">
    for hunch in hunches.on_the_bus(@members, game) key hunch.text {
      <li class.bad={hunch.is_trouble}>{hunch.text}</li>
    }
  </ul>
  if joining.plan_for(group, game.trip.till.hand) is some(plan) {
    <JoinButton plan={plan}/>
  } else {
    <p class="no-fit bad">"Nothing in your hand brings that to exactly one note."</p>
  }
}

view JoinButton(plan: Plan) {
  for payment in plan.top_ups key payment.person {
    <p class="top-up">
      "First pay {payment.person.label} {naira(payment.notes.value())}" <Notes wad={payment.notes}/>
    </p>
  }
  <button
    class="join"
    aria-label="Join them with {naira(plan.note.value)}"
    on.click={if session.play(:join(plan)) { picking.clear() }}
  >
    "Join them with" <Notes wad={Wad.single(plan.note)}/>
  </button>
}
