// All of the sheets, with the player's own flourish on each that has been signed, and then the
// signatures of their own names.
import worker
import ./fault { page_height, page_width }
import ./marks { InkSpot, Seal, Wax }
import ./outline
import ./own_names { Candidate, Picture }
import ./progress
import ./sheets { Sheet }

// A candidate that the judge turned down has none. These outlast the Copybook, since they're slow
// to make.
var pictures = Map<Candidate, Picture?>()

pub view Copybook(current: Sheet?, on.choose) {
  <ol class="copybook" class.will-grow={not progress.own_candidates.is_empty()}>
    for sheet in Sheet.all {
      is_signed = progress.signature(sheet) is not none
      <li>
        <a
          href="?sheet={sheet.name}"
          aria-label="{sheet.title}{if is_signed { ", signed" } else { "" }}"
          aria-current={if sheet == current { "page" }}
          on.click={on.choose()}
        >
          <Thumbnail sheet={sheet}/>
          "{sheet.number()}. {sheet.title}"
        </a>
      </li>
    }
  </ol>
  <OwnNames on.choose={on.choose()}/>
}

view Thumbnail(sheet: Sheet) {
  live shown = sheet.puzzle()

  <svg viewBox="0 0 {page_width} {page_height}" aria-hidden="true">
    <path d={outline.of_runs(@shown.name.runs + [@shown.name.lead])}/>
    if progress.signature(sheet) is some(flourish) {
      <path class="flourish" d={outline.of_run(flourish.dabs)}/>
      <Wax at={@shown.seal}/>
    } else {
      for i, at in @shown.spots key i { <InkSpot at={at} state={:open}/> }
      <Seal at={@shown.seal} is_reached={false}/>
    }
  </svg>
}

view OwnNames(on.choose) {
  live entries = progress.own_candidates.filter_map(candidate => {
    (candidate.order, try (try @pictures.get(candidate)))
  })

  task judge_candidates {
    restart on progress.own_candidates

    for candidate in progress.own_candidates {
      if @pictures.has(candidate) { continue }
      picture = await picture_of(candidate)
      @pictures[candidate] = picture
    }
  }

  if not @entries.is_empty() {
    <h3>"Your own names"</h3>
    <ol class="copybook own">
      for (order, picture) in @entries key order.key() {
        <li>
          <a href={order.link()} on.click={on.choose()}>
            <svg viewBox="0 0 {page_width} {page_height}" aria-hidden="true">
              <path class="name" d={picture.name}/>
              <path class="flourish" d={picture.flourish}/>
              <Wax at={picture.seal}/>
            </svg>
            {order.label()}
          </a>
        </li>
      }
    </ol>
  }
}

// A worker keeps the sheets answering meanwhile. If it can't be loaded, as when the network has
// gone, the page does the work between frames.
fn picture_of(candidate: Candidate) -> Picture? {
  if await worker.run(() => candidate.picture()) is some(picture) { return picture }
  _ = await Window.next_frame()
  candidate.picture()
}
