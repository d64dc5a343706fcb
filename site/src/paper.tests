import test_tabs { open_tab }
import ./commission { Commission }
import ./helpers { path_of }
import ./sheets { Sheet }
import ./tracing { mismatch }

with test_tabs

test "the name that's drawn is the one that's judged, with its dots and accents" {
  made = Commission { name: "Zoë Li", strokes: 3, seed: 1 }.puzzle() else panic("none was made")
  (address, name) = each(
    ("/?sheet=felix", Sheet.felix.puzzle().name),
    ("/?name=Zoë Li&strokes=3&seed=1", made.name),
  )
  tab = open_tab(address)
  expect mismatch(path_of(tab, ".name"), name.ink.dabs, 50) is none
  expect mismatch(path_of(tab, ".lead"), name.lead, 10) is none
}
