// The page's frame, and which screen is showing in it.
import widgets/dialog
import widgets/toasts
import widgets/tooltips
import ./rules/cast { Person }
import ./rules/days { Day }
import ./rules/game { Game }
import ./rules/progress
import ./screens/bus { Bus }
import ./screens/news { NewsDialog }
import ./screens/welcome { Welcome }
import ./session
import ./words/people

view Page() {
  <div class="app light">
    if session.has_started {
      <TopBar game={session.current}/>
      <main><Bus game={session.current}/></main>
    } else {
      <Welcome on.start={session.start()}/>
    }
    <NewsDialog/>
    <dialog.ConfirmDialog/>
    <toasts.ToastList/>
    <tooltips.Tooltips/>
  </div>
}

view TopBar(game: Game) {
  <header class="top-bar">
    <h1>"No change, " <em>"go together"</em></h1>
    <dl class="scores">
      <div class="day">
        <dt>{game.day.weekday}</dt><dd>"Day {game.day.number()} of {Day.all.size}"</dd>
      </div>
      <div class="wishes">
        <dt>"Wishes granted"</dt><dd>"{progress.tally(game).wishes} of {Person.all.size}"</dd>
      </div>
      <div class="good-name"><dt>"Good name"</dt><dd>{people.signed(game.good_name())}</dd></div>
    </dl>
  </header>
}
