// The whole screen, while one puzzle is being played.
import notices
import widgets/shortcuts
import widgets/tooltips
import ./attempt { attempt }
import ./bench { Bench }
import ./masthead { Masthead }
import ./puzzle { Puzzle }
import ./sheets { Sheet }
import ./stage { Stage }
import ./tools { Tool, Tools }

// `children` says where to go next, and shows once the puzzle is signed.
pub view Desk(sheet: Puzzle, save_as: Str, title: Str, lesson: Str, children: view()) {
  live game = attempt(sheet, save_as)

  <Room current={Sheet.from_name(save_as)} title={title} lesson={lesson} on.use={@game.use(value)}>
    view stage() { <Stage sheet={sheet} game={@game}>children()</Stage> }
    <Bench cards={@game.cards}/>
    view toolbar() { <Tools game={@game}/> }
  </Room>
}

// The layout that a puzzle and a free page share. `children` goes beside the stage, and scrolls.
// `toolbar` is kept apart from it, so that no move shifts a button. `on.use` hears the keys.
pub view Room(
  current: Sheet?,
  title: Str,
  lesson: Str,
  stage: view(),
  children: view(),
  toolbar: view(),
  on.use: Tool,
) {
  var keys = shortcuts.Listener()

  <div
    class="room dark"
    on.keydown={if @keys.press(event, tools.commands) is some(tool) { on.use(tool) }}
  >
    <Masthead current={current}/>
    <main class="desk">
      <hgroup><h2>{title}</h2><p>{lesson}</p></hgroup>
      stage()
      <aside aria-label="Strokes">children()</aside>
      <div class="dock"><StorageNotice/>toolbar()</div>
    </main>
    <tooltips.Tooltips/>
  </div>
}

// Says that a move couldn't be saved. Left to itself, that would appear over the buttons.
view StorageNotice() {
  <notices.Notices status>
    view show(notice) {
      <div class="notice">{notice.text}<notices.Buttons notice={notice}/></div>
    }
  </notices.Notices>
}
