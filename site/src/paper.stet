// The page that's being signed, with a strip of desk round it.
import ./lettering { Lettering }
import ./outline
import ./page_size { page_height, page_width }

// This much desk shows on each side, so that a line can be seen to leave the page. If it
// changes, so do `--paper-shape` and `--least-paper` in layouts.css.
const rim = 30

pub view Paper(name: Lettering, label: Str, children: view(), ...svg) {
  live letters = outline.of_runs(name.runs)

  <svg
    class="paper"
    viewBox="{-rim} {-rim} {page_width + 2 * rim} {page_height + 2 * rim}"
    role="img"
    aria-label={label}
    ...
  >
    <Leaf/>
    <path class="name" d={@letters}/>
    children()
  </svg>
}

view Leaf() {
  <defs>
    <radialGradient id="age" r="0.75">
      <stop offset="0.45" stop-color="#fbf5e6"/>
      <stop offset="1" stop-color="#eddfc0"/>
    </radialGradient>
  </defs>
  <rect class="shadow" x="5" y="8" width={page_width} height={page_height}/>
  <rect class="leaf" width={page_width} height={page_height}/>
  for line in 1..page_height / 40 {
    <line class="ruling" x2={page_width} y1={line * 40} y2={line * 40}/>
  }
}
