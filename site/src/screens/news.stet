// The news that passengers tell as they pay, and that comes out on the last Sunday.
import widgets/dialog
import ../rules/cast { Person }
import ../rules/game { Move }
import ../rules/progress { News }
import ./story_card { StoryCard }
import ../session
import ../words/thanks

var fresh: List<News> = []

pub live is_open = not @fresh.is_empty()

pub fn take_fares(take people: List<Person>) { play_and_listen(:collect(people)) }

pub fn close_day() { play_and_listen(:close_day) }

fn play_and_listen(move: Move) {
  heard_before = copy session.current.heard()
  if session.play(move) {
    @fresh = progress.news_since(heard_before, session.current.heard())
  }
}

pub view NewsDialog() {
  live is_over = session.current.is_over

  if not @is_open { return }
  <dialog.Dialog class="news" aria-labelledby="news-title" on.close={@fresh = []}>
    <h2 id="news-title" tabindex="-1" autofocus>"Conductor, come and hear!"</h2>
    for i, news in @fresh key i {
      <StoryCard story={news.story} looks_ahead={not @is_over}/>
      for person in news.granted {
        <p class="favor-status">
          if session.current.is_too_late_for_favor(person) {
            "{person.label} owes you a favor, too late to call in."
          } else {
            "{person.label} now owes you a favor: {thanks.favor_of(person)}."
          }
        </p>
      }
    }
    <button class="primary" on.click={@fresh = []}>
      if @is_over { "And what do they call me?" } else { "Back to work" }
    </button>
  </dialog.Dialog>
}
