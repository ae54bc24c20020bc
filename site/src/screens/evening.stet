// The end of a day: who went off together, who did a favor, what people thought, and where every
// note went.
import extra/data_table
import ../art/portrait { Portrait }
import ../rules/cashbook
import ../rules/game { Game }
import ../rules/money { Note, naira }
import ../rules/reputation { Deed }
import ../rules/route
import ../rules/trip { Trip }
import ../words/people
import ../words/thanks
import ./news
import ./outings { Outings }

pub view Evening(game: Game) {
  live next_day = game.day.next()?.weekday else "the last Sunday"

  <div class="evening">
    <header>
      <h2>"That's {game.day.weekday} done"</h2>
      <button class="primary" on.click={news.close_day()}>"On to {@next_day}"</button>
    </header>
    <div class="stack">
      <GoneTogether game={game}/>
      <FavorsDone game={game}/>
    </div>
    <Opinions game={game}/>
    <Accounts trip={game.trip}/>
  </div>
}

view GoneTogether(game: Game) {
  <section class="sheet">
    <h3>"Gone together"</h3>
    for stop in route.destinations { <Outings game={game} stop={stop}/> }
    if game.trip.shared_notes.is_empty() {
      <p class="aside">"You joined nobody today, so there will be nothing to hear about."</p>
    } else if game.day.is_last() {
      <p class="aside">"You'll hear what came of it on Sunday."</p>
    } else {
      <p class="aside">"You'll hear what came of it when one of them rides again."</p>
    }
  </section>
}

view Opinions(game: Game) {
  live today = game.remarks.filter(remark => remark.day == game.day)
  live spared = reputation.spared_notes(game.good_name()).value()

  <section class="sheet opinions">
    <h3>
      "Your good name"
      <span>"{people.signed(@today.sum(remark => remark.deed.points))} today"</span>
    </h3>
    <ul>
      for deed in Deed.all {
        speakers = @today.filter(remark => remark.deed == deed).map(remark => remark.person)
        if speakers.is_empty() { continue }
        <li>
          <div>{deed.label} <small>{people.names(speakers)}</small></div>
          <b class={if deed.points > 0 { "good" } else { "bad" }}>
            {people.signed(deed.points * speakers.size)}
          </b>
        </li>
      }
    </ul>
    if game.day.is_last() { return }
    <p class="aside">
      if @spared > 0 {
        "The akara seller has heard good things, and will spare you {naira(@spared)} in small notes tomorrow."
      } else {
        "Once your name reaches +{reputation.points_per_spared_note}, the akara seller will spare you small notes each morning."
      }
    </p>
  </section>
}

view FavorsDone(game: Game) {
  live today = game.used_favors.filter(used => used.day == game.day).map(used => used.favor)

  if @today.is_empty() { return }
  <section class="sheet favors-done">
    <h3>"Favors"</h3>
    <ul>
      for favor in @today key favor.person {
        <li>
          <Portrait person={favor.person} mood={:glad}/>
          <div><p>{thanks.report(favor, game.trip)}</p><q>{thanks.line(favor.person)}</q></div>
        </li>
      }
    </ul>
  </section>
}

fn count_column(field: Str, label: Str) -> data_table.Column {
  data_table.column(field, label, sortable: false, numeric: true)
}

view Accounts(trip: Trip) {
  live has_swaps = trip.till.swapped_out.value() > 0
  live columns = [
    data_table.column("note", "Note", sortable: false),
    count_column("float", "Morning"),
    count_column("collected", "Taken"),
    count_column("paid_out", "Paid"),
    count_column("shared", "Shared"),
    count_column("swapped_out", "Swapped out"),
    count_column("swapped_in", "Swapped in"),
    count_column("in_hand", "Left"),
  ].filter(column => @has_swaps or not column.field.starts_with("swapped"))
  live lines = Note.all.map(note => cashbook.line_for(trip, note))
  live table = data_table.table(@lines, line => "{line.note}", @columns, is_paged: false)
  live balance = cashbook.balance(trip)

  <section class="sheet accounts" class.has-swaps={@has_swaps}>
    <h3>"Every note"</h3>
    <data_table.Table table={@table} label="Today's notes" cards={false}>
      view cell(line, field) {
        if field == "note" { <b>{naira(line.note)}</b> } else { "{@table.cell_text(line, field)}" }
      }
    </data_table.Table>
    <dl class="balance">
      <Amount label="Morning float" amount={@balance.float}/>
      <Amount label="Fares" amount={@balance.fares}/>
      if @balance.gifts > 0 { <Amount label="Gifts" amount={@balance.gifts}/> }
      if @balance.owed_now > 0 {
        <Amount label="Plus change you still owe" amount={@balance.owed_now}/>
      }
      if @balance.owed_before > 0 {
        <Amount label="Less what they were owed before" amount={@balance.owed_before}/>
      }
      <Amount label="Handed to the owner" amount={trip.till.hand.value()}/>
    </dl>
  </section>
}

view Amount(label: Str, amount: Int) {
  <div><dt>{label}</dt><dd>{naira(amount)}</dd></div>
}
