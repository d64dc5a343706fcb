// Chooses the puzzle or the free page from the address.
import icons { Icon }
import router
import site
import ./commission { Commission }
import ./design
import ./desk { Desk }
import ./free_page { FreePage }
import ./masthead { Masthead }
import ./name_form
import ./progress
import ./puzzle { Puzzle }
import ./setting
import ./sheets { Sheet }
import ./source { Source }

// The built site then works from any folder.
const config = site.Config { base: "./" }

type Route = puzzle(Source) | free_page(name: Text)

fn has(word: Str) -> Bool { router.query(word) is not none }
fn asked(word: Str) -> Text { router.query(word) else "" }

// An address may have the words of several kinds, and the first of these wins. `resumed` stands in
// for a sheet that's missing or unknown.
fn route(resumed: Sheet) -> Route {
  if has("name") {
    order =
      commission.from_link(asked("name"), asked("strokes"), asked("seed"), hand: asked("hand"))
    :puzzle(:made_up(order))
  } else if has("sheet") {
    :puzzle(:sheet(Sheet.from_name(asked("sheet")) else resumed))
  } else if has("set") or has("code") {
    :puzzle(:hand_set(setting.from_link(asked("set"), asked("code"))))
  } else if has("design") {
    :free_page(commission.tidy(asked("design")))
  } else {
    :puzzle(:sheet(resumed))
  }
}

view Page() {
  // This is fixed when the page opens, so that signing a sheet doesn't turn to the next.
  var resumed = progress.first_unsigned() else Sheet.all[0]

  match route(@resumed) {
    :puzzle(source) => <PuzzleScreen key={source} source={source}/>
    :free_page(name) => <DesignScreen key={name} name={name}/>
  }
}

view PuzzleScreen(source: Source) {
  live puzzle = source.puzzle()

  if @puzzle is some(puzzle) {
    (title, lesson) = heading(source, puzzle)
    <Desk source={source} puzzle={puzzle} title={title} lesson={lesson}>
      <WayOn source={source}/>
    </Desk>
  } else if source is :made_up(order) {
    <NoPuzzle
      reason={
        commission.objection(order.name, hand: order.hand)
          else "No flourish was found that fits the page."
      }
    />
  } else {
    <NoPuzzle reason="Part of its address may have been lost or changed."/>
  }
}

// The title, and the lesson beside it.
fn heading(source: Source, puzzle: Puzzle) -> (Text, Text) {
  match source {
    :sheet(sheet) => ("{sheet.number()}. {sheet.title}", sheets.lesson(sheet))
    :made_up(order) => (order.name, invitation(puzzle, "made to order"))
    :hand_set(order) => (order.name, invitation(puzzle, "set by hand"))
  }
}

fn invitation(puzzle: Puzzle, how_made: Str) -> Text {
  "A flourish of {puzzle.answer.size} strokes, {how_made}. Send the address to a friend to share it."
}

// Where to go once the puzzle is signed.
view WayOn(source: Source) {
  match source {
    :sheet(sheet) => if sheet.next() is some(next) {
      <a class="button primary" href={next.link()}>
        "Next sheet"<Icon name={icons.arrow_right}/>
      </a>
    } else {
      <button class="primary" on.click={masthead.open(:own_name)}>"Sign your own name"</button>
    }
    :made_up(order) => <button class="primary" on.click={open_another(order)}>
      "Another flourish"<Icon name={icons.arrow_right}/>
    </button>
    :hand_set(_) => <button class="primary" on.click={masthead.open(:own_name)}>
      "Design my own"<Icon name={icons.arrow_right}/>
    </button>
  }
}

// An old address may have a name that's refused for a new puzzle. The form then says why.
fn open_another(order: Commission) {
  if commission.objection(order.name, hand: :second) is none {
    name_form.open_new_puzzle(order.name, order.strokes)
  } else {
    name_form.fill_in(order)
    masthead.open(:own_name)
  }
}

view DesignScreen(name: Str) {
  live blank = design.blank(name)

  if @blank is some(blank) {
    <FreePage blank={blank}/>
  } else {
    <NoPuzzle
      reason={commission.objection(name, hand: :second) else panic("the name was refused")}
    />
  }
}

view NoPuzzle(reason: Str) {
  <div class="dark">
    <Masthead current={none}/>
    <main class="flow narrow">
      <h2>"This link has no puzzle"</h2>
      <p>{reason}</p>
      <button class="primary" on.click={masthead.open(:own_name)}>"Choose a name"</button>
    </main>
  </div>
}
