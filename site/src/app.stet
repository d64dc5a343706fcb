import widgets/tooltips
import ./desk { Desk }
import ./lettering
import ./plane { Point }
import ./puzzle { Puzzle }
import ./stroke { Piece }

fn first_puzzle() -> Puzzle {
  Puzzle {
    name: lettering.write("Ada", Point { x: 560, y: 460 }) catch _ { panic("Ada is writable") },
    spots: [Point { x: 830, y: 495 }],
    seal: Point { x: 535, y: 280 },
    answer: [Piece { stroke: :curl }, Piece { stroke: :sweep, is_reversed: true }],
  }
}

view Page() {
  live sheet = first_puzzle()

  <div class="room dark">
    <header><h1>"The Growing Flourish"</h1></header>
    <Desk sheet={@sheet} title="Ada"/>
    <tooltips.Tooltips/>
  </div>
}
