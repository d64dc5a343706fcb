// The page that's being signed, and the report below it.
import icons { Icon }
import ./attempt { attempt }
import ./draft { Plan }
import ./keepsake
import ./paper { Paper }
import ./puzzle { Puzzle }
import ./report { Goals, Status }
import ./signing { Signing }

// `children` shows once the puzzle is signed.
pub view Stage(sheet: Puzzle, game: attempt, children: view()) {
  var replays = 0

  fn download() {
    picture = keepsake.svg(sheet.name, game.verdict.flourish.dabs)
    Files.download(Files.from_bytes("{sheet.name.text}.svg", "image/svg+xml", picture))
  }

  <Stand>
    <Paper name={sheet.name} label="The name {sheet.name.text}, with its flourish">
      if game.verdict.is_signed and game.cards.trial_verdict is none {
        <Signing key={(game.arrangement.line, @replays)} sheet={sheet} verdict={game.verdict}/>
      } else {
        <Plan sheet={sheet} seal={sheet.seal} cards={game.cards}/>
      }
    </Paper>
    view footer() {
      <Status arrangement={game.arrangement} verdict={game.verdict}/>
      <Goals arrangement={game.arrangement} verdict={game.verdict}/>
      if game.verdict.is_signed {
        <div class="afterward">
          <button
            class="icon"
            aria-label="Watch again"
            data-tip="Watch again"
            on.click={@replays += 1}
          >
            <Icon name={icons.pen_tool}/>
          </button>
          <button
            class="icon"
            aria-label="Save the signature"
            data-tip="Save the signature"
            on.click={download()}
          >
            <Icon name={icons.download}/>
          </button>
          children()
        </div>
      }
    }
  </Stand>
}

// `children` is the paper.
pub view Stand(children: view(), footer: view()) {
  <section class="stage">children()<footer>footer()</footer></section>
}
