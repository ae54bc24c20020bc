// Taking fares, and the news that passengers tell as they pay.
import widgets/dialog
import ../rules/cast { Person }
import ../rules/chronicle { Story }
import ./story_card { StoryCard }
import ../session

var fresh: List<Story> = []

pub fn take_fares(take people: List<Person>) {
  heard_before = copy session.current.heard()
  if session.play(:collect(people)) {
    @fresh = session.current.heard().filter(story => not heard_before.has(story))
  }
}

pub view NewsDialog() {
  if @fresh.is_empty() { return }
  <dialog.Dialog class="news" aria-labelledby="news-title" on.close={@fresh = []}>
    <h2 id="news-title" tabindex="-1" autofocus>"Conductor, come and hear!"</h2>
    for i, story in @fresh key i { <StoryCard story={story}/> }
    <button class="primary" on.click={@fresh = []}>"Back to work"</button>
  </dialog.Dialog>
}
