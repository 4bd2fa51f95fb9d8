// The keyboard.
import widgets/shortcuts { Command }

import ./game
import ./help
import ./sounds

pub type Action = flip(number: Int) | pause | next_box | mute | help

pub const general: List<Command<Action>> = [
  Command { id: :pause, label: "Pause or resume", keys: "space" },
  Command { id: :next_box, label: "Show the next box's route", keys: "n" },
  Command { id: :mute, label: "Mute", keys: "m" },
  Command { id: :help, label: "How to play", keys: "?" },
]

// Outside a shift, Space is left to press the button that has the focus.
live commands = if game.phase == :playing {
  general + game.depot.plan.diverters().map(it => flip_command(it.number))
} else {
  general.filter(it => it.id is :mute | :help)
}

var listener = shortcuts.Listener()

fn flip_command(number: Int) -> Command<Action> {
  Command { id: :flip(number), label: "Flip diverter {number}", keys: "{number}" }
}

pub fn press(event: KeyEvent) {
  chosen = @listener.press(event, @commands) else return

  // A key that's held down would make a diverter flutter.
  if event.repeat { return }
  match chosen {
    :flip(number) => game.flip(number)
    :pause => game.set_paused(not game.is_paused)
    :next_box => game.watch_next()
    :mute => sounds.toggle()
    :help => help.open()
  }
}
