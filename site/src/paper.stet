// The page that's being signed, with a strip of desk round it.
import ./fault { page_height, page_width }
import ./marks { InkSpot, Seal }
import ./outline
import ./puzzle { Puzzle, Verdict }

// This much desk shows on each side, so that a line can be seen to leave the page.
const rim = 30

pub view Paper(puzzle: Puzzle, verdict: Verdict, label: Str, children: view()) {
  live name = outline.of_runs(puzzle.name.runs)
  live lead = outline.of_run(puzzle.name.lead)

  <svg
    class="paper"
    viewBox="{-rim} {-rim} {page_width + 2 * rim} {page_height + 2 * rim}"
    role="img"
    aria-label={label}
  >
    <Leaf/>
    <path class="name" d={@name}/>
    <path class="lead" d={@lead}/>
    <Seal at={puzzle.seal} is_reached={verdict.is_at_seal}/>
    for i, at in puzzle.spots key i { <InkSpot at={at} state={verdict.spots[i]}/> }
    children()
  </svg>
}

view Leaf() {
  <defs>
    <radialGradient id="age" r="0.75">
      <stop offset="0.45" stop-color="#fbf5e6"/>
      <stop offset="1" stop-color="#eddfc0"/>
    </radialGradient>
  </defs>
  <rect class="shadow" x="5" y="8" width={page_width} height={page_height}/>
  <rect class="leaf" width={page_width} height={page_height}/>
  for line in 1..page_height / 40 {
    <line class="ruling" x2={page_width} y1={line * 40} y2={line * 40}/>
  }
}
