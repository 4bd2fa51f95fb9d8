// The keyboard.
import widgets/shortcuts { Command }

import ./game
import ./help
import ./rules/tools { Tool }
import ./sounds
import ./ticker
import ./watching
import ./workshop

pub type Action =
  | flip(number: Int)
  | pause
  | next_box
  | mute
  | help
  | pick(Tool)
  | turn
  | undo
  | redo

pub const general: List<Command<Action>> = [
  Command { id: :pause, label: "Pause or resume", keys: "space" },
  Command { id: :next_box, label: "Show the next box's route", keys: "n" },
  Command { id: :mute, label: "Mute", keys: "m" },
  Command { id: :help, label: "How to play", keys: "?" },
]

table key_for(tool: Tool) -> Literal {
  :belt       => "b"
  :intake     => "i"
  :drop       => "d"
  :left_post  => "l"
  :right_post => "r"
  :scanner    => "s"
  :diverter   => "v"
  :bay        => "a"
  :erase      => "e"
}

pub const building: List<Command<Action>> = Tool.all.map(tool_command) + [
  Command { id: :turn, label: "Turn", keys: "t" },
  Command { id: :undo, label: "Undo", keys: "mod+z" },
  Command { id: :redo, label: "Redo", keys: "mod+shift+z" },
  Command { id: :redo, label: "Redo", keys: "mod+y" },
  Command { id: :help, label: "How to build", keys: "?" },
]

fn tool_command(tool: Tool) -> Command<Action> {
  Command { id: :pick(tool), label: tool.label, keys: key_for(tool) }
}

// Outside a shift, Space is left to press the button that has the focus.
live commands = match game.screen {
  :playing => general + game.depot.plan.diverters().map(it => flip_command(it.number))
  :building => building
  :menu(_) | :report(_, _) => general.filter(it => it.id is :mute | :help)
}

var listener = shortcuts.Listener()

fn flip_command(number: Int) -> Command<Action> {
  Command { id: :flip(number), label: "Flip diverter {number}", keys: "{number}" }
}

pub fn press(event: KeyEvent) {
  chosen = @listener.press(event, @commands) else return

  // A key that's held down would make a diverter flutter.
  if event.repeat { return }
  match chosen {
    :flip(number) => game.flip(number)
    :pause => ticker.set_paused(not ticker.is_paused)
    :next_box => watching.pick_next()
    :mute => sounds.toggle()
    :help => help.open()
    :pick(tool) => {
      workshop.pick(tool)
      Window.focus("floor")
    }
    :turn => workshop.turn()
    :undo => workshop.undo_change()
    :redo => workshop.redo_change()
  }
}
