// The commands that act on the whole line, as buttons and as keys.
import icons { Icon }
import widgets/shortcuts { Command }
import ./attempt { attempt }

pub type Tool = undo | redo | clear | hint | show_signature | reverse | mirror | take_back

pub const commands: List<Command<Tool>> = [
  Command { id: :reverse, label: "Reverse the stroke you point at, or else the last", keys: "r" },
  Command { id: :mirror, label: "Mirror it", keys: "m" },
  Command { id: :take_back, label: "Take back the last stroke", keys: "backspace" },
  Command { id: :undo, label: "Undo", keys: "mod+z" },
  Command { id: :redo, label: "Redo", keys: "mod+shift+z" },
  Command { id: :hint, label: "Hint", keys: "h" },
]

pub view Tools(game: attempt) {
  <p class="advice" aria-live="polite">{game.advice else ""}</p>
  <Toolbar
    class.has-signature={game.has_signature}
    can_undo={game.history.can_undo()}
    can_redo={game.history.can_redo()}
    can_clear={not game.arrangement.line.is_empty()}
    on.use={game.use(value)}
  >
    <button disabled={game.verdict.is_signed} on.click={game.use(:hint)}>
      <Icon name={icons.lightbulb}/>"Hint"
    </button>
    if game.can_show_signature {
      <button class="signature" on.click={game.use(:show_signature)}>
        <Icon name={icons.signature}/>"Show my signature"
      </button>
    }
  </Toolbar>
}

// The buttons that a puzzle and a free page share, and then `children`.
pub view Toolbar(
  can_undo: Bool,
  can_redo: Bool,
  can_clear: Bool,
  children: view(),
  on.use: Tool,
  ...div,
) {
  <div class="tools" role="group" aria-label="Tools" ...>
    <button
      class="icon"
      aria-label="Undo"
      data-tip="Undo"
      disabled={not can_undo}
      on.click={on.use(:undo)}
    >
      <Icon name={icons.undo_2}/>
    </button>
    <button
      class="icon"
      aria-label="Redo"
      data-tip="Redo"
      disabled={not can_redo}
      on.click={on.use(:redo)}
    >
      <Icon name={icons.redo_2}/>
    </button>
    <button class="clear" disabled={not can_clear} on.click={on.use(:clear)}>
      <Icon name={icons.eraser}/>"Start over"
    </button>
    children()
  </div>
}
