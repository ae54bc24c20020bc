// The keyboard's shortcuts.
import widgets/shortcuts { Command }

pub type Shortcut = take_fares | drive | undo | help

pub const commands: List<Command<Shortcut>> = [
  Command { id: :take_fares, label: "Take all fares", keys: "t" },
  Command { id: :drive, label: "Drive on", keys: "d" },
  Command { id: :undo, label: "Take back the last notes or favor", keys: "u" },
  Command { id: :help, label: "How to play", keys: "?" },
]
