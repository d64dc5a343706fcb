// The whole screen, while one puzzle is being played.
import icons { Icon }
import widgets/shortcuts
import widgets/tooltips
import ./attempt { attempt }
import ./bench { Bench }
import ./draft { Plan }
import ./masthead { Masthead }
import ./paper { Paper }
import ./puzzle { Puzzle }
import ./report { Goals, Status }
import ./sheets { Sheet }
import ./signing { Signing }
import ./tools { Tools }

// `children` says where to go next, and shows once the puzzle is signed.
pub view Desk(sheet: Puzzle, save_as: Str, title: Str, lesson: Str, children: view()) {
  live game = attempt(sheet, save_as)
  var keys = shortcuts.Listener()
  var replays = 0

  <div
    class="room dark"
    on.keydown={if @keys.press(event, tools.commands) is some(tool) { @game.use(tool) }}
  >
    <Masthead current={Sheet.from_name(save_as)}/>
    <main class="desk">
      <hgroup><h2>{title}</h2><p>{lesson}</p></hgroup>
      <Stage sheet={sheet} game={@game} replays={@replays}/>
      <aside aria-label="Strokes">
        <Bench game={@game}/>
        <Tools game={@game}/>
        if @game.verdict.is_signed {
          <div class="afterward">
            children()
            <button on.click={@replays += 1}><Icon name={icons.pen_tool}/>"Watch again"</button>
          </div>
        }
      </aside>
    </main>
    <tooltips.Tooltips/>
  </div>
}

view Stage(sheet: Puzzle, game: attempt, replays: Int) {
  <section class="stage">
    <Paper name={sheet.name} label="The page, with the name and its flourish">
      if game.verdict.is_signed {
        <Signing key={(game.arrangement.line, replays)} sheet={sheet} verdict={game.verdict}/>
      } else {
        <Plan sheet={sheet} game={game}/>
      }
    </Paper>
    <footer>
      <Status arrangement={game.arrangement} verdict={game.verdict}/>
      <Goals arrangement={game.arrangement} verdict={game.verdict}/>
    </footer>
  </section>
}
