// All of the sheets, with the player's own flourish on each that has been signed.
import ./fault { page_height, page_width }
import ./marks { InkSpot, Seal, Wax }
import ./outline
import ./progress
import ./sheets { Sheet }

pub view Copybook(current: Sheet?, on.choose) {
  <ol class="copybook">
    for sheet in Sheet.all {
      is_signed = progress.signature(sheet) is not none
      <li>
        <a
          href="?sheet={sheet.name}"
          aria-label="{sheet.title}{if is_signed { ", signed" } else { "" }}"
          aria-current={if sheet == current { "page" }}
          on.click={on.choose()}
        >
          <Thumbnail sheet={sheet}/>
          "{sheet.number()}. {sheet.title}"
        </a>
      </li>
    }
  </ol>
}

view Thumbnail(sheet: Sheet) {
  live shown = sheet.puzzle()

  <svg viewBox="0 0 {page_width} {page_height}" aria-hidden="true">
    <path d={outline.of_runs(@shown.name.runs + [@shown.name.lead])}/>
    if progress.signature(sheet) is some(flourish) {
      <path class="flourish" d={outline.of_run(flourish.dabs)}/>
      <Wax at={@shown.seal}/>
    } else {
      for i, at in @shown.spots key i { <InkSpot at={at} state={:open}/> }
      <Seal at={@shown.seal} is_reached={false}/>
    }
  </svg>
}
