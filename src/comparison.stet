// Tells whether a still room could show a patch as the shots do, even if the camera fades bright
// colors toward white.
import ./patches { Patch }
import ./response { Limits, Range, Response, nearly_white, usual_tolerance }

// The limits of each color from each shot to the next, and to the one after that.
pub type Comparison { to_next: List<List<Limits>>, past_next: List<List<Limits>> }

// The responses mustn't have been learned from faded colors.
pub fn Comparison.new(responses: [List<Response>], tolerance: Int = usual_tolerance) -> Comparison {
  Comparison {
    to_next: responses.map(colors => colors.map(color => color.limits(tolerance))),
    past_next: List.filled_by(responses.size - 1, k => List.filled_by(3, channel => {
      responses[k][channel].then(responses[k + 1][channel]).limits(tolerance)
    })),
  }
}

// Whether each shot's patch fits the next one's, apart from a shot that's left out.
pub fn Comparison.allows(self, by_shot: [Patch], left_out: Int? = none) -> Bool {
  // `unfaded` has the levels that this shot's patch could have had before it faded. Only a darker
  // shot can say how low those are.
  var shot = Int(left_out == 0), unfaded = by_shot[shot]
  if unfaded.any(range => range.high >= nearly_white) {
    for edit range in unfaded { range = or_lower(range) }
  }

  for next in shot + 1..by_shot.size {
    if next == left_out { continue }
    limits = if next == shot + 1 { @to_next[shot][..] } else { @past_next[shot][..] }
    unfaded = follow(limits, by_shot[shot], unfaded, by_shot[next]) else return false
    shot = next
  }

  true
}

// Returns the levels that the brighter patch could have had before it faded, or none if it can't
// be the darker one with more light.
inline fn follow(limits: [Limits], darker: Patch, unfaded: Patch, brighter: Patch) -> Patch? {
  var may_have_faded = false
  for c in 0..3 {
    may_have_faded |= brighter[c].high >= nearly_white
      and limits[c].allow(unfaded[c], Range { low: nearly_white, high: 255 })
  }

  var levels = brighter
  for c, edit range in levels {
    shown = if may_have_faded { or_lower(range) } else { range }
    if not limits[c].allow(unfaded[c], shown) { return none }

    // However far a color has faded, more light doesn't darken it.
    if Int(range.high) + usual_tolerance < min(darker[c].low, nearly_white)
        and not limits[c].allow(darker[c], shown) {
      return none
    }

    if may_have_faded {
      range.low = min(range.low, limits[c].forward[unfaded[c].low].low)
    }
  }

  levels
}

inline fn or_lower(range: Range) -> Range { Range { low: 0, high: range.high } }
