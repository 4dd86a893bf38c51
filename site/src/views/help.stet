// The keyboard shortcuts, and the dialog that explains them and the rules.
import widgets/dialog
import widgets/shortcuts { Command }
import ../player
import ../rules/clause { Clause }
import ../workbench
import ./clause_editor

pub type Action = play | back | forward | new_clause | undo | redo | help

pub const commands = [
  Command { id: Action.play, label: "Play or pause", keys: "k" },
  Command { id: Action.back, label: "Previous word", keys: "j" },
  Command { id: Action.forward, label: "Next word", keys: "l" },
  Command { id: Action.new_clause, label: "New clause", keys: "n" },
  Command { id: Action.undo, label: "Undo", keys: "mod+z" },
  Command { id: Action.redo, label: "Redo", keys: "mod+shift+z" },
  Command { id: Action.help, label: "How it works", keys: "?" },
]

var is_open = false

pub fn run(chosen: Action) {
  match chosen {
    :play => player.toggle()
    :back => player.step_back()
    :forward => player.step_forward()
    :new_clause => clause_editor.open(Clause {})
    :undo => workbench.undo()
    :redo => workbench.redo()
    :help => @is_open = true
  }
}

pub view Help() {
  if not @is_open { return }

  <dialog.Dialog aria-labelledby="help-title" on.close={@is_open = false}>
    <h2 id="help-title">"How it works"</h2>
    <p>
      "The transcript is fed in a word at a time. A word is held back while it could still be the "
      "start of a longer match, or while a clause could still take its comma."
    </p>
    <ul>
      <li>"A word that has been shown is never changed."</li>
      <li>"No word is held for longer than the hold limit."</li>
      <li>"The longest completed match wins."</li>
      <li>"Clauses see only what was heard, and never a replacement."</li>
      <li>"A clause stays inside its sentence, and no word waits once that has ended."</li>
    </ul>
    <shortcuts.Sheet commands={commands}/>
    <footer><button on.click={@is_open = false}>"Close"</button></footer>
  </dialog.Dialog>
}
