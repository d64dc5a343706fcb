// A signature as an SVG file: just the ink, with no paper or marks, so that it can go on a letter.
import markup
import ./dab { Dab, grains_in_unit }
import ./ink
import ./lettering { Lettering }
import ./outline

const margin = 20

pub fn svg(name: Lettering, flourish: [Dab]) -> Text {
  line = name.tail + flourish
  bounds = ink.bounds_of(name.ink.dabs + line)
  (left, top) = (bounds.left / grains_in_unit - margin, bounds.top / grains_in_unit - margin)
  width = bounds.width() / grains_in_unit + 2 * margin
  height = bounds.height() / grains_in_unit + 2 * margin
  file: Html = """
    <svg xmlns="http://www.w3.org/2000/svg" viewBox="{left} {top} {width} {height}" fill="#1d1a2e">
      <path d="{outline.of_runs(name.runs)}"/>
      <path d="{outline.of_run(line)}"/>
    </svg>
    """
  file.text()
}
