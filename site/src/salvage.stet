// Reads what the browser has stored, without letting one damaged item spoil the others.
import json { Json }

// Each field of T is a map of items. An item is left out if it can't be read, and so is a whole
// field that isn't a map. This gives none only if the text isn't a JSON object.
pub fn readable<T: Json + Owned>(text: Str) -> T? {
  if json.try_decode<T>(text) is some(whole) { return whole }

  // A name that's repeated, or a value that's nested too deeply, spoils only the item that it's in.
  options = json.Options { allow_duplicates: true, keep_deeper_raw: true }
  stored = json.parse_with(text, options) catch _ { return none }
  :object(fields) = stored.root().value() else return none

  var kept = json.object()
  for field in fields {
    :object(items) = field.value.value() else continue
    var sound = json.object()
    for item in items {
      raw = item.value.raw() catch _ { continue }
      alone = json.object().put(field.name, json.object().put(item.name, raw).finish_raw())
      if json.try_decode<T>(alone.finish()) is not none { sound = sound.put(item.name, raw) }
    }

    kept = kept.put(field.name, sound.finish_raw())
  }

  json.try_decode<T>(kept.finish())
}
