// The commands that act on the whole line, as buttons and as keys.
import icons { Icon }
import widgets/shortcuts { Command }
import ./attempt { attempt }
import ./editing { editing }

pub type Shortcut = reverse | mirror | take_back | undo | redo | hint

pub const commands: List<Command<Shortcut>> = [
  Command { id: :reverse, label: "Reverse the stroke you point at, or else the last", keys: "r" },
  Command { id: :mirror, label: "Mirror it", keys: "m" },
  Command { id: :take_back, label: "Take back the last stroke", keys: "backspace" },
  Command { id: :undo, label: "Undo", keys: "mod+z" },
  Command { id: :redo, label: "Redo", keys: "mod+shift+z" },
  Command { id: :hint, label: "Hint", keys: "h" },
]

pub view Tools(game: attempt) {
  <p class="advice" aria-live="polite">{game.edits.advice else ""}</p>
  <Toolbar
    class.has-signature={game.has_signature}
    edits={game.edits}
    can_clear={not game.arrangement.line.is_empty()}
    on.clear={game.start_over()}
  >
    <button disabled={game.verdict.is_signed} on.click={game.give_hint()}>
      <Icon name={icons.lightbulb}/>"Hint"
    </button>
    if game.can_show_signature {
      <button class="signature" on.click={game.show_signature()}>
        <Icon name={icons.signature}/>"Show my signature"
      </button>
    }
  </Toolbar>
}

// The buttons that a puzzle and a free page share, and then `children`.
pub view Toolbar<T: Copy + Equal + Owned>(
  edits: editing<T>,
  can_clear: Bool,
  children: view(),
  on.clear,
  ...div,
) {
  <div class="tools" role="group" aria-label="Tools" ...>
    <button
      class="icon"
      aria-label="Undo"
      data-tip="Undo"
      disabled={not edits.can_undo}
      on.click={edits.undo()}
    >
      <Icon name={icons.undo_2}/>
    </button>
    <button
      class="icon"
      aria-label="Redo"
      data-tip="Redo"
      disabled={not edits.can_redo}
      on.click={edits.redo()}
    >
      <Icon name={icons.redo_2}/>
    </button>
    <button class="clear" disabled={not can_clear} on.click={on.clear()}>
      <Icon name={icons.eraser}/>"Start over"
    </button>
    children()
  </div>
}
