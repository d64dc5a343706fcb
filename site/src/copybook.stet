// All of the sheets, with the player's own flourish on each that has been signed, and then the
// signatures of their own names, and their designs.
import worker
import ./marks { InkSpot, Seal, Wax }
import ./outline
import ./own_names { Entry, Picture }
import ./page_size { page_height, page_width }
import ./progress
import ./sheets { Sheet }

// An entry that the judge turned down has none. These outlast the Copybook, since they're slow
// to make.
var pictures = Map<Entry, Picture?>()

live all_entries = progress.own_signatures + progress.own_designs

pub view Copybook(current: Sheet?, on.choose) {
  <ol class="copybook" class.will-grow={not @all_entries.is_empty()}>
    for sheet in Sheet.all {
      is_signed = progress.signature(sheet) is not none
      <li>
        <a
          href={sheet.link()}
          aria-label="{sheet.title}{if is_signed { ", signed" } else { "" }}"
          aria-current={if sheet == current { "page" }}
          on.click={on.choose()}
        >
          <Thumbnail sheet={sheet}/>
          "{sheet.number()}. {sheet.title}"
        </a>
      </li>
    }
  </ol>
  <Shelf
    class="own"
    title="Your own names"
    entries={progress.own_signatures}
    on.choose={on.choose()}
  />
  <Shelf
    class="designs"
    title="Your designs"
    entries={progress.own_designs}
    on.choose={on.choose()}
  />
}

view Thumbnail(sheet: Sheet) {
  live shown = sheet.puzzle()

  <svg viewBox="0 0 {page_width} {page_height}" aria-hidden="true">
    <path d={outline.of_runs(@shown.name.runs + [@shown.name.tail])}/>
    if progress.signature(sheet) is some(flourish) {
      <path class="flourish" d={outline.of_run(flourish.dabs)}/>
      <Wax at={@shown.seal}/>
    } else {
      for i, at in @shown.spots key i { <InkSpot at={at} state={:open}/> }
      <Seal at={@shown.seal} is_reached={false}/>
    }
  </svg>
}

view Shelf(title: Str, entries: [Entry], on.choose, ...ol) {
  live pictured = entries.filter_map(entry => (entry, try (try @pictures.get(entry))))

  task make_pictures {
    restart on entries

    // Each move makes a design another entry, so those that have gone are forgotten.
    @pictures.retain((entry, _) => @all_entries.has(entry))
    for entry in entries {
      if @pictures.has(entry) { continue }
      picture = await picture_of(entry)
      @pictures[entry] = picture
    }
  }

  if not @pictured.is_empty() {
    <h3>{title}</h3>
    <ol class="copybook" ...>
      for (entry, picture) in @pictured key "{entry.link()}" {
        <li>
          <a href={entry.link()} on.click={on.choose()}>
            <svg viewBox="0 0 {page_width} {page_height}" aria-hidden="true">
              <path class="name" d={picture.name}/>
              <path class="flourish" d={picture.flourish}/>
              for i, at in picture.spots key i { <InkSpot at={at} state={:open}/> }
              match entry {
                :signature(_) => <Wax at={picture.seal}/>
                :design(_, _) => <Seal at={picture.seal} is_reached={true}/>
              }
            </svg>
            {entry.label()}
          </a>
        </li>
      }
    </ol>
  }
}

// A worker keeps the sheets answering meanwhile. If it can't be loaded, as when the network has
// gone, the page does the work between frames.
fn picture_of(entry: Entry) -> Picture? {
  if await worker.run(() => entry.picture()) is some(picture) { return picture }
  _ = await Window.next_frame()
  entry.picture()
}
