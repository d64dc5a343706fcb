// The bar at the top of the page, and the dialogs that it opens.
import icons { Icon }
import widgets/dialog
import ./copybook { Copybook }
import ./help { Help }
import ./lettering
import ./name_form { NameForm }
import ./outline
import ./plane { Point }
import ./progress
import ./sheets { Sheet }

pub type Panel = copybook | own_name | help

var open_panel: Panel? = none

pub fn open(panel: Panel) { @open_panel = panel }

fn close() { @open_panel = none }

fn title_path() -> Text {
  title = lettering.write("The Growing Flourish", Point { x: 0, y: 0 }, hand: :first) catch _ {
    panic("the title can't be written")
  }

  outline.of_runs(title.runs + [title.tail])
}

pub view Masthead(current: Sheet?) {
  <header class="masthead">
    <h1>
      <svg viewBox="-255 -62 565 96" role="img" aria-label="The Growing Flourish">
        <path d={title_path()}/>
      </svg>
    </h1>
    <button class="ghost" aria-label="Copybook" on.click={open(:copybook)}>
      <Icon name={icons.book_open}/>
      <span class="wide-only">"Copybook"</span>
      <span class="tally">"{progress.signed_count}/{Sheet.all.size}"</span>
    </button>
    <button class="ghost" aria-label="Your own name" on.click={open(:own_name)}>
      <Icon name={icons.signature}/>
      <span class="wide-only">"Your own name"</span>
    </button>
    <button class="ghost" aria-label="How to play" on.click={open(:help)}>
      <Icon name={icons.circle_question_mark}/>
      <span class="wide-only">"How to play"</span>
    </button>
  </header>
  match @open_panel {
    none => {}
    some(:help) => <Popup title="How to play"><Help/></Popup>
    some(:own_name) => <Popup title="Sign your own name"><NameForm on.done={close()}/></Popup>
    some(:copybook) => <Popup title="Copybook">
      <Copybook current={current} on.choose={close()}/>
    </Popup>
  }
}

view Popup(title: Str, children: view()) {
  <dialog.Dialog aria-label={title} on.close={close()}>
    <div class="heading">
      <h2>{title}</h2>
      <button class="ghost icon" aria-label="Close" on.click={close()}>
        <Icon name={icons.x}/>
      </button>
    </div>
    children()
  </dialog.Dialog>
}
