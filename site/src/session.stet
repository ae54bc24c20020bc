// The game that's being played, and the three ways to change it: a new start, a move and an undo.
import ./notices
import ./rules/favors { Objection }
import ./rules/game { Move, OutOfTurn }
import ./rules/trip { Refusal }
import ./saves { Saved }
import ./words/refusals

live saved = saves.found else Saved {}

pub live has_started = saves.found is not none
pub live current = game.replay(@saved.seed, @saved.moves)

// Notes and favors can be taken back until the bus moves or another fare comes in.
pub live can_undo = @saved.moves.last() is some(:give(_) | :join(_) | :favor(_))

pub fn start() {
  if had_to_catch_up() { return }
  saves.keep(Saved { seed: Random.below(1_000_000) })
}

// Makes a move, or tells the player why it can't be made.
pub fn play(move: Move) -> ignorable Bool {
  if had_to_catch_up() { return false }

  var trial = copy @current
  trial.play(move) catch refusal {
    reason = match refusal {
      Refusal(why) => refusals.explain(why)
      Objection(why) => refusals.explain_objection(why)
      OutOfTurn(_) => "That can't be done now."
    }

    notices.show(reason, kind: :warning)
    return false
  }

  saves.keep(Saved { ..@saved, moves: @saved.moves + [move] })
  true
}

pub fn undo() {
  if had_to_catch_up() { return }

  var undone = copy @saved
  if @can_undo { _ = undone.moves.pop() }
  saves.keep(undone)
}

// A tab that was frozen hasn't heard what others saved meanwhile. So every change asks this first,
// and the tab catches up in place of changing a game that the player hasn't seen.
fn had_to_catch_up() -> Bool {
  shown = copy @saved
  saves.read_again()
  if @saved == shown { return false }
  notices.show("The game had moved on in another tab. Here's where it stands.")
  true
}
