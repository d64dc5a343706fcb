import ./lettering
import ./paper { Paper }
import ./plane { Point }
import ./puzzle { Puzzle }
import ./stroke { Piece }

fn first_puzzle() -> Puzzle {
  Puzzle {
    name: lettering.write("Ada", Point { x: 400, y: 400 }) catch _ { panic("Ada is writable") },
    spots: [Point { x: 670, y: 435 }],
    seal: Point { x: 375, y: 220 },
    answer: [Piece { stroke: :curl }, Piece { stroke: :sweep, is_reversed: true }],
  }
}

view Page() {
  live sheet = first_puzzle()

  <div class="room dark">
    <header><h1>"The Growing Flourish"</h1></header>
    <main class="desk">
      <section class="stage">
        <Paper puzzle={@sheet} verdict={puzzle.judge(@sheet, @sheet.deal())} label="Ada"/>
      </section>
    </main>
  </div>
}
