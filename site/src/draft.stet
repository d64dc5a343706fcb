// The line as it's being planned, with each stroke in its own color.
import ./chain { Link, Pen }
import ./dab { Dab }
import ./fault { Fault }
import ./handling { handling }
import ./marks { InkSpot, Seal }
import ./outline
import ./page_size { page_height, page_width }
import ./plane { Point }
import ./puzzle { Puzzle, Verdict }
import ./shape
import ./stroke { Stroke }

pub view Plan(puzzle: Puzzle, seal: Point?, cards: handling) {
  live verdict = cards.trial_verdict else cards.verdict

  if seal is some(at) { <Seal at={at} is_reached={@verdict.is_at_seal}/> }
  for i, at in puzzle.spots key i { <InkSpot at={at} state={@verdict.spots[i]}/> }
  <path class="tail" d={outline.of_run(puzzle.name.tail)}/>
  <Ghost cards={cards}/>
  <Draft verdict={@verdict} pointed_at={cards.pointed_at}/>
  <Tip pen={chain.pen_after(puzzle.name.start, @verdict.flourish.links)}/>
  if @verdict.fault is some(fault) {
    <FaultMark fault={fault} dab={@verdict.flourish.dabs[fault.at]}/>
  }
}

view Draft(verdict: Verdict, pointed_at: Stroke?) {
  live flourish = verdict.flourish

  for i, link in @flourish.links key link.placement.piece.stroke {
    stroke = link.placement.piece.stroke
    passed = @flourish.inks[..i].sum(dabs => dabs.size)
    clean = ((verdict.fault?.at else @flourish.dabs.size) - passed).clamp(0, @flourish.inks[i].size)
    <DraftStroke
      stroke={stroke}
      dabs={@flourish.inks[i]}
      clean={clean}
      is_lit={pointed_at == stroke}
    />
  }

  for link in @flourish.links key link.placement.piece.stroke {
    <circle
      class="join"
      r={link.entry.exact_width().to_float() / 2.0 + 2.0}
      transform={pose(link.entry)}
    />
  }
}

// The first `clean` dabs come before any fault, and the rest are drawn faintly.
view DraftStroke(stroke: Stroke, dabs: [Dab], clean: Size, is_lit: Bool) {
  live before = outline.of_run(dabs[..clean])
  live after = outline.of_run(dabs[clean..])

  <g class="draft tint-{stroke.name}" class.lit={is_lit}>
    if clean > 0 { <path class="clean" d={@before}/> }
    if clean < dabs.size { <path class="spoiled" d={@after}/> }
  </g>
}

// Where the stroke that's pointed at in the tray would go.
pub view Ghost(cards: handling) {
  live offer = cards.offers.first_where(link => link.placement.piece.stroke == cards.pointed_at)

  if cards.trial_verdict is none and @offer is some(link) {
    <path
      class="ghost tint-{link.placement.piece.stroke.name}"
      d={outline.of_run(shape.dabs_of(link.placement))}
    />
  }
}

// An arrowhead where the next stroke will be joined.
view Tip(pen: Pen) {
  size = 0.8 + pen.exact_width().to_float() / 12.0

  <g class="tip" transform={pose(pen)}>
    <path d="M-3 -8L13 0L-3 8L1 0Z" transform="scale({size})"/>
  </g>
}

fn pose(pen: Pen) -> Text {
  (x, y) = (F64(pen.at.x) / F64(pen.parts), F64(pen.at.y) / F64(pen.parts))
  "translate({x.round_to(2)} {y.round_to(2)}) rotate({pen.heading.quarters * 90})"
}

// Rings the first place where the line goes wrong. Its label is kept on the page.
view FaultMark(fault: Fault, dab: Dab) {
  at = outline.center(dab)
  label_x = at.x.clamp(110.0, F64(page_width) - 110.0)
  label_y = if at.y > F64(page_height) / 2.0 { at.y - 52.0 } else { at.y + 52.0 }

  <g class="fault">
    <circle cx={at.x} cy={at.y} r="22"/>
    <path d="M-8 -8L8 8M8 -8L-8 8" transform="translate({at.x} {at.y})"/>
    <g transform="translate({label_x} {label_y})">
      <rect x="-98" y="-19" width="196" height="38" rx="19"/>
      <text y="8">
        match fault.offense {
          :leaves_page => "Leaves the page"
          :crosses_name => "Crosses the name"
        }
      </text>
    </g>
  </g>
}
