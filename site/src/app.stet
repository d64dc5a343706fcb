// Chooses the puzzle or the free page from the address.
import icons { Icon }
import router
import site
import ./commission { Commission }
import ./design
import ./desk { Desk }
import ./free_page { FreePage }
import ./masthead { Masthead }
import ./name_form
import ./progress
import ./setting { Setting }
import ./sheets { Sheet }

// The built site then works from any folder.
const config = site.Config { base: "./" }

fn asked(name: Str) -> Text { router.query(name) else "" }

view Page() {
  // This is fixed when the page opens, so that signing a sheet doesn't turn to the next.
  var resumed = progress.first_unsigned() else Sheet.all[0]

  // An address that names a sheet has always opened one, whatever else it has.
  live is_sheet = router.query("sheet") is not none

  if router.query("name") is some(name) {
    order = commission.from_link(name, asked("strokes"), asked("seed"), hand: asked("hand"))
    <OwnSheet key={order.key()} order={order}/>
  } else if not @is_sheet
      and (router.query("set") is not none or router.query("code") is not none) {
    order = setting.from_link(asked("set"), asked("code"))
    <HandSetSheet key={order.key()} order={order}/>
  } else if not @is_sheet and router.query("design") is some(name) {
    <OwnDesign key={commission.tidy(name)} name={commission.tidy(name)}/>
  } else {
    sheet = Sheet.from_name(asked("sheet")) else @resumed
    <CopybookSheet key={sheet} sheet={sheet}/>
  }
}

view CopybookSheet(sheet: Sheet) {
  live puzzle = sheet.puzzle()

  <Desk
    sheet={@puzzle}
    save_as={sheet.name}
    title="{sheet.number()}. {sheet.title}"
    lesson={sheets.lesson(sheet)}
  >
    if sheet.next() is some(next) {
      <a class="button primary" href="?sheet={next.name}">
        "Next sheet"<Icon name={icons.arrow_right}/>
      </a>
    } else {
      <button class="primary" on.click={masthead.open(:own_name)}>"Sign your own name"</button>
    }
  </Desk>
}

// An old address may have a name that's refused for a new puzzle. The form then says why.
fn open_another(order: Commission) {
  if commission.objection(order.name) is none {
    name_form.open_new_puzzle(order.name, order.strokes)
  } else {
    name_form.fill_in(order)
    masthead.open(:own_name)
  }
}

view OwnSheet(order: Commission) {
  live puzzle = order.puzzle()

  if @puzzle is some(puzzle) {
    <Desk
      sheet={puzzle}
      save_as={order.key()}
      title={order.name}
      lesson="A flourish of {order.strokes} strokes, made to order. Send the address to a friend to share it."
    >
      <button class="primary" on.click={open_another(order)}>
        "Another flourish"<Icon name={icons.arrow_right}/>
      </button>
    </Desk>
  } else {
    <NoPuzzle
      reason={
        commission.objection(order.name, hand: order.hand)
          else "No flourish was found that fits the page."
      }
    />
  }
}

view HandSetSheet(order: Setting) {
  live puzzle = order.puzzle()

  if @puzzle is some(puzzle) {
    <Desk
      sheet={puzzle}
      save_as={order.key()}
      title={order.name}
      lesson="A flourish of {puzzle.answer.size} strokes, set by hand. Send the address to a friend to share it."
    >
      <button class="primary" on.click={masthead.open(:own_name)}>
        "Design my own"<Icon name={icons.arrow_right}/>
      </button>
    </Desk>
  } else {
    <NoPuzzle reason="Part of its address may have been lost or changed."/>
  }
}

view OwnDesign(name: Str) {
  live blank = design.blank(name)

  if @blank is some(blank) {
    <FreePage blank={blank}/>
  } else {
    <NoPuzzle reason={commission.objection(name) else panic("the name was refused")}/>
  }
}

view NoPuzzle(reason: Str) {
  <div class="dark">
    <Masthead current={none}/>
    <main class="flow narrow">
      <h2>"This link has no puzzle"</h2>
      <p>{reason}</p>
      <button class="primary" on.click={masthead.open(:own_name)}>"Choose a name"</button>
    </main>
  </div>
}
