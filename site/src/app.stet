// Chooses the puzzle from the address.
import icons { Icon }
import router
import widgets/tooltips
import ./desk { Desk }
import ./masthead { Masthead }
import ./progress
import ./sheets { Sheet }

view Page() {
  // This is fixed when the page opens, so that signing a sheet doesn't turn to the next.
  var resumed = progress.first_unsigned() else Sheet.all[0]

  live sheet = Sheet.from_name(router.query("sheet") else "") else @resumed

  <div class="room dark">
    <Masthead current={@sheet}/>
    <CopybookSheet key={@sheet} sheet={@sheet}/>
    <tooltips.Tooltips/>
  </div>
}

view CopybookSheet(sheet: Sheet) {
  live puzzle = sheet.puzzle()

  <Desk
    sheet={@puzzle}
    save_as={sheet.name}
    title="{sheet.number()}. {sheet.title}"
    lesson={sheets.lesson(sheet)}
  >
    if sheet.next() is some(next) {
      <a class="button primary" href="?sheet={next.name}">
        "Next sheet"<Icon name={icons.arrow_right}/>
      </a>
    }
  </Desk>
}
