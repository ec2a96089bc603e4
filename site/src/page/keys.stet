// The keyboard's shortcuts.
import widgets/dialog
import widgets/shortcuts { Command }
import ../drafting { Tool }
import ./bench
import ./words

type Action = pick_up(Tool) | pour | pause | fast_forward | show_order | undo | help

const commands: List<Command<Action>> = Tool.all.map(tool => Command {
  id: Action.pick_up(tool),
  label: words.tool_name(tool),
  keys: "{Int(tool) + 1}",
})
  + [
    Command { id: Action.pour, label: "Pour", keys: "p" },
    Command { id: Action.pause, label: "Pause", keys: "k" },
    Command { id: Action.fast_forward, label: "Fast forward", keys: "f" },
    Command { id: Action.show_order, label: "Show the order of freezing", keys: "o" },
    Command { id: Action.undo, label: "Undo", keys: "mod+z" },
    Command { id: Action.help, label: "Show these keys", keys: "?" },
  ]

var listener = shortcuts.Listener()
var shows_help = false

pub fn press(event: KeyEvent) {
  pressed = @listener.press(event, commands) else return
  match pressed {
    :pick_up(tool) => bench.pick_up(tool)
    :pour => if bench.can_pour { bench.pour() }
    :pause => bench.toggle_speed(:paused)
    :fast_forward => bench.toggle_speed(:fast)
    :show_order => bench.toggle_order()
    :undo => bench.undo()
    :help => @shows_help = true
  }
}

pub view Help() {
  <button class="link small wide-only" on.click={@shows_help = true}>"Keyboard shortcuts"</button>
  if @shows_help {
    <dialog.Dialog aria-label="Keyboard shortcuts" on.close={@shows_help = false}>
      <shortcuts.Sheet commands={commands}/>
      <footer><button on.click={@shows_help = false}>"Close"</button></footer>
    </dialog.Dialog>
  }
}
