// Splits a plane into layers from fine to coarse (a Laplacian pyramid), and rebuilds it.
import /src/plane { Plane, Side }
import ./resample

// Layers hold brightness in eighths, so that their roundings don't add up to a visible step.
pub const fraction_bits = 3

// Each detail of a shot is within 255 * 8 of zero, so this many and a base always add up to an
// i16, however they were blended. It's only reached if both sides are over 65,000 pixels.
const max_details = 15

// The base is the first layer with a side this short.
const base_side = 2

// Each detail is what a plane has that its half lacks. The finest is first, and the base is the
// last half.
pub data Layers { details: List<Plane<i16>>, base: Plane<i16> }

// Returns how many details a plane of this size is split into.
pub fn depth_for(width: Side, height: Side) -> Size {
  var side: Side = min(width, height), depth = 0
  while side > base_side and depth < max_details {
    side = resample.half_side(side)
    depth += 1
  }

  depth
}

pub fn split(take original: Plane<i16>) -> Layers {
  claim are_layers_of(result.details, result.base, old original)

  depth = depth_for(original.width, original.height)
  var details = List<Plane<i16>>(), base = original
  for _ in 0..depth {
    // Each step trades the base for a detail and a half that add up to it.
    invariant are_layers_of(details, base, old original)

    half = resample.halve(base)
    details.push(detail_of(base, half))
    base = half
  }

  Layers { details, base }
}

pub fn rebuild(layers: Layers) -> Plane<i16> {
  claim every whole: Plane<i16> {
    if are_layers_of(layers.details, layers.base, whole) { result == whole }
  }

  var rebuilt = layers.base
  for at, detail in reverse layers.details {
    invariant every whole: Plane<i16> {
      if are_layers_of(layers.details, layers.base, whole) {
        are_layers_of(layers.details[..at], rebuilt, whole)
      }
    }

    rebuilt = with_detail(rebuilt, detail)
  }

  rebuilt
}

// Samples that are far outside a picture's range can overflow, and then `split` panics.
pub proof fn rebuilding_returns_the_original(original: Plane<i16>) {
  claim if rebuild(split(original)) returns rebuilt { rebuilt == original }
}

spec fn are_layers_of(details: [Plane<i16>], base: Plane<i16>, whole: Plane<i16>) -> Bool {
  last = details.last() else return base == whole
  any finer: Plane<i16> {
    add_up_to(base, last, finer) and are_layers_of(details[..details.size - 1], finer, whole)
  }
}

spec fn add_up_to(half: Plane<i16>, detail: Plane<i16>, fine: Plane<i16>) -> Bool {
  detail.width == fine.width
    and detail.height == fine.height
    and half.width == (fine.width + 1) / 2
    and half.height == (fine.height + 1) / 2
    and every y in 0..fine.height {
      every x in 0..fine.width {
        fine.rows[y][x] == detail.rows[y][x] + resample.doubled_row(half, y, fine.width)[x]
      }
    }
}

fn detail_of(fine: Plane<i16>, half: Plane<i16>) -> Plane<i16> {
  require half.width == resample.half_side(fine.width),
    half.height == resample.half_side(fine.height)
  claim add_up_to(half, result, fine)

  plane.from_rows(fine.width, fine.height, y => {
    subtract_from(fine.rows[y], resample.doubled_row(half, y, fine.width))
  })
}

fn with_detail(half: Plane<i16>, detail: Plane<i16>) -> Plane<i16> {
  claim every fine: Plane<i16> {
    if add_up_to(half, detail, fine) { result == fine }
  }

  plane.from_rows(detail.width, detail.height, y => {
    add_to(detail.rows[y], resample.doubled_row(half, y, detail.width))
  })
}

// These two put their answer in the blurred row, which saves making another.
simd fn subtract_from(fine: [i16], take blurred: List<i16>) -> List<i16> {
  require blurred.size == fine.size
  claim result.size == fine.size
  claim every x in 0..fine.size { result[x] == fine[x] - (old blurred)[x] }

  for x in 0..fine.size { blurred[x] = fine[x] - blurred[x] }
  blurred
}

simd fn add_to(detail: [i16], take blurred: List<i16>) -> List<i16> {
  require blurred.size == detail.size
  claim result.size == detail.size
  claim every x in 0..detail.size { result[x] == detail[x] + (old blurred)[x] }

  for x in 0..detail.size { blurred[x] += detail[x] }
  blurred
}
