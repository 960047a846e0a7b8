// The keyboard's shortcuts.
import widgets/shortcuts { Command }

pub type Action = undo | start_over | hint | seasons | help

pub const all: List<Command<Action>> = [
  Command { id: :undo, label: "Undo", keys: "u" },
  Command { id: :start_over, label: "Start over", keys: "r" },
  Command { id: :hint, label: "Hint", keys: "h" },
  Command { id: :seasons, label: "Seasons", keys: "s" },
  Command { id: :help, label: "How to play", keys: "?" },
]
