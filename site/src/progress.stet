// What the browser remembers between visits.
import json { Json }
import storage
import ./sheets { Sheet }
import ./stroke { Piece }

// `drafts` has the line as it was left, and `signed` has the last one that worked. Both go by the
// puzzle's key. What's read back is only ever laid by `Puzzle.arranged`, so it can't break a rule.
data Progress { drafts: Map<Text, List<Piece>> = Map(), signed: Map<Text, List<Piece>> = Map() }
Progress is Json

live saved = storage.slot("growing-flourish", Progress {})

pub live signed_count = Sheet.all.count(sheet => @saved.value.signed.has(sheet.name))

pub fn draft(key: Str) -> List<Piece> { @saved.value.drafts.get(key) else [] }

pub fn signature(sheet: Sheet) -> List<Piece>? { @saved.value.signed.get(sheet.name) }

pub fn first_unsigned() -> Sheet? { Sheet.all.first_where(sheet => signature(sheet) is none) }

pub fn remember(key: Str, line: [Piece], is_signed: Bool) {
  @saved.change(it => {
    it.drafts[key] = line
    if is_signed { it.signed[key] = line }
  })
}
