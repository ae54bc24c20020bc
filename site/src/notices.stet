// The short notices that say why a press did nothing. The same one never shows twice at once.
import widgets/toasts { Kind }

const most_hints = 3

// The latest notices that aren't warnings, oldest first. One too many crowds out the oldest.
// The widget keeps only its plain toasts to three, and these have a button, so it's done here.
var hints: List<Text> = []

// A repeat takes the place of the notice that's showing, and gets its full time.
pub action show(text: Text, kind: Kind = :info) {
  restart if running for text

  if kind == :info {
    @hints = @hints.filter(it => it != text and show.running_for(it)) + [text]
    if @hints.size > most_hints { show.stop_for(@hints[0]) }
  }

  // Only a toast with a button goes when its action is stopped. frame.css hides the button.
  _ = await toasts.show_with_button(text, "", kind: kind, duration: 5s)
}
