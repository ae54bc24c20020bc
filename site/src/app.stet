// The page's frame, and which screen is showing in it.
import icons { Icon }
import widgets/dialog
import widgets/shortcuts
import widgets/tabs
import widgets/toasts
import widgets/tooltips
import ./notices
import ./picking
import ./rules/cast { Person }
import ./rules/days { Day }
import ./rules/game { Game }
import ./rules/progress
import ./saves
import ./screens/bus { Bus }
import ./screens/driving
import ./screens/ending { Ending }
import ./screens/help { Help }
import ./screens/keys { Shortcut }
import ./screens/news { NewsDialog }
import ./screens/regulars { Regulars }
import ./screens/welcome { Welcome }
import ./screens/word { WordDialog }
import ./session
import ./words/people

// Every notice goes through the one action that keeps it from showing twice.
claim never uses toasts.show
claim never uses toasts.show_with_button except [notices.show]

table Screen | label: Str {
  bus        | "The bus"
  regulars   | "The regulars"
}

var screen = Screen.bus
var shows_help = false
var listener = shortcuts.Listener()

live is_on_the_road = session.has_started and @screen == :bus and not session.current.trip.is_over()

fn run(shortcut: Shortcut) {
  if shortcut != :help and not @is_on_the_road { return }
  match shortcut {
    :take_fares => driving.take_all_fares()
    :drive => driving.drive()
    :undo => session.undo()
    :help => @shows_help = true
  }
}

// On a small screen the player has scrolled down the passengers, and would miss the bus arriving.
task show_each_arrival {
  restart on session.current.trip.stop, session.current.is_over, session.has_started

  Window.scroll_to("top")
}

action restart() {
  skip if running

  is_sure = await dialog.confirm(
    "Start a new two weeks?",
    detail: "Everything that has happened on this bus will be forgotten.",
    accept: "Start over",
    is_destructive: true,
  )
  if not is_sure { return }
  session.start()
  picking.clear()
  @screen = :bus
}

view Page() {
  <div
    id="top"
    class="app light"
    on.keydown={if @listener.press(event, keys.commands) is some(shortcut) { run(shortcut) }}
  >
    if session.has_started {
      <Fortnight game={session.current}/>
    } else {
      <Welcome is_save_unreadable={saves.is_unreadable} on.start={session.start()}/>
    }
    if @shows_help { <Help on.close={@shows_help = false}/> }
    if picking.sender is some(sender) {
      <WordDialog sender={sender} game={session.current}/>
    }
    <NewsDialog/>
    <dialog.ConfirmDialog/>
    <toasts.ToastList/>
    <tooltips.Tooltips/>
  </div>
}

view Fortnight(game: Game) {
  <TopBar game={game}/>
  <main>
    <tabs.Panel id="screens">
      match @screen {
        // The last news leads up to the verdict, which mustn't show behind it.
        :bus if game.is_over => if not news.is_open {
          <Ending game={game} on.browse={@screen = :regulars} on.restart={restart()}/>
        }
        :bus => <Bus game={game}/>
        :regulars => <Regulars game={game}/>
      }
    </tabs.Panel>
  </main>
}

view TopBar(game: Game) {
  <header class="top-bar">
    <h1>"No change, " <em>"go together"</em></h1>
    <tabs.Tabs
      id="screens"
      aria-label="Screens"
      items={Screen.all}
      selected={@screen}
      on.select={@screen = value}
    >
      view label(tab) { {tab.label} }
    </tabs.Tabs>
    <dl class="scores">
      <div class="day">
        if game.is_over {
          <dt>"Sunday"</dt><dd>"At rest"</dd>
        } else {
          <dt>{game.day.weekday}</dt><dd>"Day {game.day.number()} of {Day.all.size}"</dd>
        }
      </div>
      <div class="wishes">
        <dt>"Wishes granted"</dt><dd>"{progress.tally(game).wishes} of {Person.all.size}"</dd>
      </div>
      <div class="good-name"><dt>"Good name"</dt><dd>{people.signed(game.good_name())}</dd></div>
    </dl>
    <div class="tools">
      <button
        class="icon ghost"
        aria-label="How to play"
        data-tip="How to play"
        on.click={@shows_help = true}
      >
        <Icon name={icons.circle_question_mark}/>
      </button>
      <button
        class="icon ghost"
        aria-label="Start again"
        data-tip="Start again"
        on.click={restart()}
      >
        <Icon name={icons.rotate_ccw}/>
      </button>
    </div>
  </header>
}
