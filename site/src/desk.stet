// The whole screen, while one puzzle is being played.
import notices
import widgets/shortcuts
import widgets/tooltips
import ./attempt { attempt }
import ./bench { Bench }
import ./editing { editing }
import ./handling { handling }
import ./masthead { Masthead }
import ./puzzle { Puzzle }
import ./sheets { Sheet }
import ./source { Source }
import ./stage { Stage }
import ./tools { Shortcut, Tools }

// `children` says where to go next, and shows once the puzzle is signed.
pub view Desk(source: Source, puzzle: Puzzle, title: Str, lesson: Str, children: view()) {
  live game = attempt(source, puzzle)

  <Room
    current={if source is :sheet(sheet) { sheet } else { none }}
    title={title}
    lesson={lesson}
    edits={@game.edits}
    cards={@game.cards}
    on.hint={@game.give_hint()}
  >
    view stage() { <Stage puzzle={puzzle} game={@game}>children()</Stage> }
    <Bench cards={@game.cards}/>
    view toolbar() { <Tools game={@game}/> }
  </Room>
}

// The layout that a puzzle and a free page share. `children` goes beside the stage, and scrolls.
// `toolbar` is kept apart from it, so that no move shifts a button.
pub view Room<T: Copy + Equal + Owned>(
  current: Sheet?,
  title: Str,
  lesson: Str,
  edits: editing<T>,
  cards: handling,
  stage: view(),
  children: view(),
  toolbar: view(),
  on.hint,
) {
  var keys = shortcuts.Listener()

  fn use(shortcut: Shortcut) {
    match shortcut {
      :reverse => cards.reverse_chosen()
      :mirror => cards.mirror_chosen()
      :take_back => cards.take_back_last()
      :undo => edits.undo()
      :redo => edits.redo()
      :hint => on.hint()
    }
  }

  <div
    class="room dark"
    on.keydown={if @keys.press(event, tools.commands) is some(shortcut) { use(shortcut) }}
  >
    <Masthead current={current}/>
    <main class="desk">
      <hgroup><h2>{title}</h2><p>{lesson}</p></hgroup>
      stage()
      <aside aria-label="Strokes">children()</aside>
      <div class="dock"><StorageNotice/>toolbar()</div>
    </main>
    <tooltips.Tooltips/>
  </div>
}

// Says that a move couldn't be saved. Left to itself, that would appear over the buttons.
view StorageNotice() {
  <notices.Notices status>
    view show(notice) {
      <div class="notice">{notice.text}<notices.Buttons notice={notice}/></div>
    }
  </notices.Notices>
}
