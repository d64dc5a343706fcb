// The whole screen, while one puzzle is being played.
import widgets/shortcuts
import widgets/tooltips
import ./attempt { attempt }
import ./bench { Bench }
import ./masthead { Masthead }
import ./puzzle { Puzzle }
import ./sheets { Sheet }
import ./stage { Stage }
import ./tools { Tools }

// `children` says where to go next, and shows once the puzzle is signed.
pub view Desk(sheet: Puzzle, save_as: Str, title: Str, lesson: Str, children: view()) {
  live game = attempt(sheet, save_as)
  var keys = shortcuts.Listener()

  <div
    class="room dark"
    on.keydown={if @keys.press(event, tools.commands) is some(tool) { @game.use(tool) }}
  >
    <Masthead current={Sheet.from_name(save_as)}/>
    <main class="desk">
      <hgroup><h2>{title}</h2><p>{lesson}</p></hgroup>
      <Stage sheet={sheet} game={@game}>children()</Stage>
      <aside aria-label="Strokes">
        <Bench cards={@game.cards}/>
        <Tools game={@game}/>
      </aside>
    </main>
    <tooltips.Tooltips/>
  </div>
}
