import test_tabs { css, open_tab, wait }
import ./helpers { line, status, tray }

with test_tabs

test "a signature is laid again after a reload, as one move that Undo takes back" {
  tab = open_tab("/?sheet=otto")
  tab.click("Add the Hook")
  expect not tab.is_visible("Show my signature")
  tab.click("Add the Twirl")
  expect not tab.is_visible("Show my signature")
  tab.click("Start over")
  tab.click("Add the Twirl")
  tab.reload()

  expect tab.is_visible("Show my signature")
  tab.click("Show my signature")
  expect line(tab) == ["Hook", "Twirl"] and status(tab) == "Signed and sealed."
  expect tab.count(css(".quill")) == 1 and tab.count(css(".wax")) == 0
  wait(3s)
  tab.click("Save the signature")
  [file] = tab.downloads() else panic("there should be one download")
  expect file.text().contains("d=\"{helpers.path_of(tab, ".inked")}\"")

  tab.click("Undo")
  expect line(tab) == ["Twirl"] and tray(tab) == ["Hook"] and tab.is_disabled("Undo")
}
