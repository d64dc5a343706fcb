// What the browser remembers between visits.
import json { Json }
import storage
import ./arrangement { Arrangement }
import ./design { Design, Layout }
import ./own_names { Entry }
import ./puzzle { Flourish, Puzzle }
import ./salvage
import ./sheets { Sheet }
import ./source { Source }
import ./stroke { Piece }

// `drafts` and `trays` have the line and the tray as they were left, and `signed` has the last line
// that worked. All go by `Source.key`. What's read back is only ever laid by `Puzzle.arranged`,
// so it can't break a rule, and it counts as a signature only if the judge agrees.
data Progress {
  drafts: Map<Text, List<Piece>> = Map(),
  trays: Map<Text, List<Piece>> = Map(),
  signed: Map<Text, List<Piece>> = Map(),
}

Progress is Json

live saved = storage.slot("growing-flourish", Progress {}, from_text: salvage.readable<Progress>)

// This stands between the storage and the judge, so that saving a draft judges nothing again.
live stored_signatures = Sheet.all.map(sheet => stored_signature(:sheet(sheet)))

live signatures = Sheet.all.map(sheet => {
  line = @stored_signatures[Int(sheet)]
  if line.is_empty() { none } else { sheet.puzzle().signed_with(line) }
})

pub live signed_count = @signatures.count(signature => signature is not none)

pub live own_signatures =
  own_names.candidates(@saved.value.signed).map(candidate => Entry.signature(candidate))

pub fn draft(source: Source, puzzle: Puzzle) -> Arrangement {
  key = source.key()
  puzzle.resumed(@saved.value.drafts.get(key) else [], @saved.value.trays.get(key) else [])
}

// The judge hasn't seen this line. It's empty if none is stored.
pub fn stored_signature(source: Source) -> List<Piece> {
  @saved.value.signed.get(source.key()) else []
}

pub fn signature(sheet: Sheet) -> Flourish? { @signatures[Int(sheet)] }

pub fn first_unsigned() -> Sheet? { Sheet.all.first_where(sheet => signature(sheet) is none) }

pub fn remember(source: Source, arrangement: Arrangement, is_signed: Bool) {
  key = source.key()
  @saved.change(it => {
    it.drafts[key] = arrangement.line
    it.trays[key] = arrangement.tray
    if is_signed { it.signed[key] = arrangement.line }
  })
}

// These go by name. They have a slot of their own, which a tab that's still running an older page
// won't save over. What's read back is only ever laid by `Design.resumed`.
data Designs { layouts: Map<Text, Layout> = Map() }
Designs is Json

live saved_designs =
  storage.slot("growing-flourish-designs", Designs {}, from_text: salvage.readable<Designs>)

pub live own_designs = own_names.designs(@saved_designs.value.layouts)

pub fn design(blank: Design) -> Design {
  @saved_designs.value.layouts.get(blank.text()).map(layout => blank.resumed(layout)) else blank
}

pub fn remember_design(made: Design) {
  @saved_designs.change(it => it.layouts[made.text()] = made.layout())
}
