import test_tabs { css, wait }
import ./helpers { ada_answer, lay, open_ada }

test "the saved picture has the name and the line that are on the page" with test_tabs {
  tab = open_ada()
  lay(tab, ada_answer)
  wait(3s)
  tab.click("Save the signature")
  [file] = tab.downloads() else panic("there should be one download")
  picture = file.text()
  expect file.name == "Ada.svg"
  for drawing in [".name", ".inked"] {
    expect picture.contains("d=\"{tab.attribute(css(drawing), "d") else "missing"}\"")
  }

  // The edge of the ink runs from x = 447, at the A, to 873, and from y = 277 to 542.
  expect picture.contains(`viewBox="427 257 466 305"`)
}
