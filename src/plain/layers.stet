// Splits a plane into layers from fine to coarse (a Laplacian pyramid), and rebuilds it.
import /src/plane { Plane, Side }
import ./resample

// Layers hold brightness in eighths, so that their roundings don't add up to a visible step.
pub const fraction_bits = 3
const white = 255 << fraction_bits

// Each detail of a shot is within 255 * 8 of zero, so this many and a base always add up to an
// i16, however they were blended. It's only reached if both sides are over 65,000 pixels.
const max_details = 15

// The base is the first layer with a side this short.
const base_side = 2

// Each detail is what a plane has that its half lacks. The finest is first, and the base is the
// last half.
pub data Layers { details: List<Plane<i16>>, base: Plane<i16> }

// Returns how many details a plane of this size is split into.
pub fn depth_for(width: Side, height: Side) -> Size {
  claim result <= max_details

  var side: Side = min(width, height), depth = 0
  while side > base_side and depth < max_details {
    side = resample.half_side(side)
    depth += 1
  }

  depth
}

// Whether no sample is beyond black or white.
fn is_picture(own: Plane<i16>) -> Bool { resample.is_within(own, 0, white) }

// Whether each layer is half the size of the one before, and has samples that a picture's could.
fn are_stacked(details: [Plane<i16>], base: Plane<i16>) -> Bool {
  details.size <= max_details
    and resample.is_within(base, -white, white)
    and every at, detail in details {
      half = details.get(at + 1) else base
      resample.is_within(detail, -white, white)
        and half.width == (detail.width + 1) / 2
        and half.height == (detail.height + 1) / 2
    }
}

pub fn split(take original: Plane<i16>) -> Layers {
  require is_picture(original)
  claim never panics
  claim terminates
  claim are_layers_of(result.details, result.base, old original)
  claim are_stacked(result.details, result.base)

  depth = depth_for(original.width, original.height)
  var details = List<Plane<i16>>(), base = original
  for level in 0..depth {
    // Each step trades the base for a detail and a half that add up to it.
    invariant are_layers_of(details, base, old original)
    invariant is_picture(base) and details.size == level and are_stacked(details, base)

    half = resample.halve(base)
    details.push(detail_of(base, half))
    base = half
  }

  Layers { details, base }
}

pub fn rebuild(layers: Layers) -> Plane<i16> {
  require are_stacked(layers.details, layers.base)
  claim never panics
  claim terminates
  claim every whole: Plane<i16> {
    if are_layers_of(layers.details, layers.base, whole) { result == whole }
  }

  var rebuilt = layers.base
  for at, detail in reverse layers.details {
    invariant every whole: Plane<i16> {
      if are_layers_of(layers.details, layers.base, whole) {
        are_layers_of(layers.details[..at], rebuilt, whole)
      }
    }

    invariant resample.is_within(
      rebuilt,
      -white * (layers.details.size + 1 - at),
      white * (layers.details.size + 1 - at),
    )
    invariant rebuilt.width == (layers.details.get(at) else layers.base).width
    invariant rebuilt.height == (layers.details.get(at) else layers.base).height

    rebuilt = with_detail(rebuilt, detail)
  }

  rebuilt
}

pub proof fn rebuilding_returns_the_original(original: Plane<i16>) {
  require is_picture(original)
  claim split(original) returns _ and rebuild(split(original)) returns _
  claim rebuild(split(original)) == original
}

spec fn are_layers_of(details: [Plane<i16>], base: Plane<i16>, whole: Plane<i16>) -> Bool {
  last = details.last() else return base == whole
  any finer: Plane<i16> {
    add_up_to(base, last, finer) and are_layers_of(details[..details.size - 1], finer, whole)
  }
}

spec fn add_up_to(half: Plane<i16>, detail: Plane<i16>, fine: Plane<i16>) -> Bool {
  detail.width == fine.width
    and detail.height == fine.height
    and half.width == (fine.width + 1) / 2
    and half.height == (fine.height + 1) / 2
    and every y in 0..fine.height {
      every x in 0..fine.width {
        fine.rows[y][x] == detail.rows[y][x] + resample.doubled_row(half, y, fine.width)[x]
      }
    }
}

fn detail_of(fine: Plane<i16>, half: Plane<i16>) -> Plane<i16> {
  require half.width == resample.half_side(fine.width),
    half.height == resample.half_side(fine.height)
  proved require is_picture(fine), is_picture(half)
  claim never panics
  claim add_up_to(half, result, fine)
  claim resample.is_within(result, -white, white)

  plane.from_rows(fine.width, fine.height, y => {
    subtract_from(fine.rows[y], resample.doubled_row(half, y, fine.width))
  })
}

fn with_detail(half: Plane<i16>, detail: Plane<i16>) -> Plane<i16> {
  proved require half.width == (detail.width + 1) / 2, half.height == (detail.height + 1) / 2
  proved require resample.is_within(detail, -white, white),
    resample.is_within(half, -white * max_details, white * max_details)
  claim never panics
  claim result.width == detail.width and result.height == detail.height
  claim every most in 0..=white * max_details {
    if resample.is_within(half, -most, most) {
      resample.is_within(result, -most - white, most + white)
    }
  }

  claim every fine: Plane<i16> {
    if add_up_to(half, detail, fine) { result == fine }
  }

  plane.from_rows(detail.width, detail.height, y => {
    add_to(detail.rows[y], resample.doubled_row(half, y, detail.width))
  })
}

// These two put their answer in the blurred row, which saves making another.
simd fn subtract_from(fine: [i16], take blurred: List<i16>) -> List<i16> {
  require blurred.size == fine.size
  claim result.size == fine.size
  claim every x in 0..fine.size { result[x] == fine[x] - (old blurred)[x] }

  for x in 0..fine.size { blurred[x] = fine[x] - blurred[x] }
  blurred
}

simd fn add_to(detail: [i16], take blurred: List<i16>) -> List<i16> {
  require blurred.size == detail.size
  claim result.size == detail.size
  claim every x in 0..detail.size { result[x] == detail[x] + (old blurred)[x] }

  for x in 0..detail.size { blurred[x] += detail[x] }
  blurred
}
