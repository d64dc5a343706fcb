// Tells the player how the attempt stands.
import icons { Icon }
import ./arrangement { Arrangement }
import ./puzzle { Verdict }

pub view Goals(arrangement: Arrangement, verdict: Verdict) {
  (circled, spots) = (verdict.circled_count(), verdict.spots.size)

  <ul class="goals" aria-label="Goals">
    <Goal is_met={arrangement.tray.is_empty()}>
      "Strokes {arrangement.line.size}/{arrangement.dealt.size}"
    </Goal>
    <Goal is_met={circled == spots}>"Spots {circled}/{spots}"</Goal>
    <Goal is_met={verdict.is_at_seal}>"Seal"</Goal>
  </ul>
}

view Goal(is_met: Bool, children: view()) {
  <li class.met={is_met}>
    <Icon name={if is_met { icons.circle_check } else { icons.circle }}/>children()
  </li>
}

pub view Status(arrangement: Arrangement, verdict: Verdict) {
  <p role="status" class.wrong={verdict.fault is not none}>{describe(arrangement, verdict)}</p>
}

// Says the one thing that most needs the player's attention.
fn describe(arrangement: Arrangement, verdict: Verdict) -> Text {
  if verdict.is_signed { return "Signed and sealed." }
  if trouble(verdict) is some(trouble) { return trouble }
  if arrangement.line.is_empty() { return "Circle every ink spot, and finish at the seal." }
  if not arrangement.tray.is_empty() {
    return "{arrangement.tray.size.with_noun("stroke", "strokes")} still to use."
  }

  missed = (verdict.spots.size - verdict.circled_count()).with_noun("spot", "spots")
  if verdict.is_at_seal { return "The line reaches the seal, but misses {missed}." }
  if verdict.circled_count() == verdict.spots.size { return "Only the seal is left to reach." }
  "The line misses {missed} and the seal."
}

fn trouble(verdict: Verdict) -> Text? {
  if verdict.fault is some(fault) and verdict.piece_at_fault() is some(piece) {
    return match fault.offense {
      :leaves_page => "The {piece.stroke.title} leaves the page."
      :crosses_name => "The {piece.stroke.title} crosses the name."
    }
  }

  if verdict.spots.any(state => state is :smudged(_)) {
    return "The line runs over a spot. It has to go round."
  }

  none
}

pub view DesignStatus(verdict: Verdict, advice: Text?) {
  <p role="status" class.wrong={verdict.fault is not none or advice is not none}>
    {advice else trouble(verdict) else describe_design(verdict)}
  </p>
}

fn describe_design(verdict: Verdict) -> Text {
  if verdict.flourish.links.is_empty() { return "Lay any strokes from the tray." }
  strokes = verdict.flourish.links.size.with_noun("stroke", "strokes")
  if verdict.spots.is_empty() { return "{strokes}, and no spots." }
  "{strokes}, and {verdict.circled_count()} of {verdict.spots.size.with_noun("spot", "spots")} circled."
}
