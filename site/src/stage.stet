// The page that's being signed, and the report below it.
import icons { Icon }
import ./attempt { attempt }
import ./draft { Plan }
import ./keepsake
import ./lettering { Lettering }
import ./paper { Paper }
import ./puzzle { Flourish, Puzzle }
import ./report { Goals, Status }
import ./signing { Signing }

// `children` shows once the puzzle is signed.
pub view Stage(puzzle: Puzzle, game: attempt, children: view()) {
  var replays = 0

  <Stand>
    <Paper name={puzzle.name} label="The name {puzzle.name.text}, with its flourish">
      if game.verdict.is_signed and game.cards.trial_verdict is none {
        <Signing key={(game.arrangement.line, @replays)} puzzle={puzzle} verdict={game.verdict}/>
      } else {
        <Plan puzzle={puzzle} seal={puzzle.seal} cards={game.cards}/>
      }
    </Paper>
    view footer() {
      <Status arrangement={game.arrangement} verdict={game.verdict}/>
      <Goals arrangement={game.arrangement} verdict={game.verdict}/>
      if game.verdict.is_signed {
        <div class="afterward">
          <button
            class="icon"
            aria-label="Watch again"
            data-tip="Watch again"
            on.click={@replays += 1}
          >
            <Icon name={icons.pen_tool}/>
          </button>
          <SaveButton name={puzzle.name} flourish={game.verdict.flourish}/>
          children()
        </div>
      }
    }
  </Stand>
}

// `children` is the paper.
pub view Stand(children: view(), footer: view()) {
  <section class="stage">children()<footer>footer()</footer></section>
}

pub view SaveButton(name: Lettering, flourish: Flourish, ...button) {
  fn download() {
    picture = keepsake.svg(name, flourish.dabs)
    Files.download(Files.from_bytes("{name.text}.svg", "image/svg+xml", picture))
  }

  <button
    class="icon"
    aria-label="Save the signature"
    data-tip="Save the signature"
    on.click={download()}
    ...
  >
    <Icon name={icons.download}/>
  </button>
}
