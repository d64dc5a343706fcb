// Everything on the desk while one puzzle is being played.
import ./attempt { attempt }
import ./bench { Bench }
import ./draft { Draft, FaultMark, Ghost, Tip }
import ./paper { Paper }
import ./puzzle { Puzzle }
import ./report { Goals, Status }

pub view Desk(sheet: Puzzle, title: Str) {
  live game = attempt(sheet)

  <main class="desk">
    <section class="stage">
      <Paper puzzle={sheet} verdict={@game.verdict} label={title}><Plan game={@game}/></Paper>
      <footer>
        <Status arrangement={@game.arrangement} verdict={@game.verdict}/>
        <Goals arrangement={@game.arrangement} verdict={@game.verdict}/>
      </footer>
    </section>
    <aside aria-label="Strokes"><Bench game={@game}/></aside>
  </main>
}

view Plan(game: attempt) {
  live offer = game.offers.first_where(link => link.placement.piece.stroke == game.pointed_at)

  if @offer is some(offer) { <Ghost link={offer}/> }
  <Draft verdict={game.verdict} pointed_at={game.pointed_at}/>
  <Tip pen={game.pen}/>
  if game.verdict.fault is some(fault) {
    <FaultMark fault={fault} dab={game.verdict.flourish.dabs[fault.at]}/>
  }
}
