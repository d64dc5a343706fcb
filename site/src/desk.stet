// Everything on the desk while one puzzle is being played.
import icons { Icon }
import ./attempt { attempt }
import ./bench { Bench }
import ./draft { Plan }
import ./paper { Paper }
import ./puzzle { Puzzle }
import ./report { Goals, Status }
import ./signing { Signing }

// `children` says where to go next, and shows once the puzzle is signed.
pub view Desk(sheet: Puzzle, save_as: Str, title: Str, lesson: Str, children: view()) {
  live game = attempt(sheet, save_as)
  var replays = 0

  <main class="desk">
    <section class="stage">
      <hgroup><h2>{title}</h2><p>{lesson}</p></hgroup>
      <Paper name={sheet.name} label="The page, with the name and its flourish">
        if @game.verdict.is_signed {
          <Signing key={(@game.arrangement.line, @replays)} sheet={sheet} verdict={@game.verdict}/>
        } else {
          <Plan sheet={sheet} game={@game}/>
        }
      </Paper>
      <footer>
        <Status arrangement={@game.arrangement} verdict={@game.verdict}/>
        <Goals arrangement={@game.arrangement} verdict={@game.verdict}/>
      </footer>
    </section>
    <aside aria-label="Strokes">
      <Bench game={@game}/>
      if @game.verdict.is_signed {
        <div class="afterward">
          children()
          <button on.click={@replays += 1}><Icon name={icons.pen_tool}/>"Watch again"</button>
        </div>
      }
    </aside>
  </main>
}
