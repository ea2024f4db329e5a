// What has been gathered of the blend, as the bands come in.
part of fusion

// Whether the fine layers have the rows above `bottom`, and the coarse ones all that those allow.
spec fn Collector.has_gathered(self, view: View, depth: Int, bottom: Int) -> Bool {
  blend.have_blend(@fine, view, depth, 0, bottom, view.width)
    and if depth <= fine_details {
      @fine.size == depth + 1 and @coarse.layers.size == 0
    } else {
      @fine.size == fine_details
        and @next_row == shrunk(bottom, fine_details)
        and @blender.awaits(@coarse, view.shrunk(fine_details), depth - fine_details, @next_row)
    }
}

// Whether a band has the rows that come next.
spec fn Collector.is_due(self, band: Output, view: View, depth: Int, down: Span) -> Bool {
  0 <= down.start <= down.end <= view.height
    and @has_gathered(view, depth, down.start)
    and band.layers.size == @fine.size
    and band.is_filled(view, min(depth, fine_details), down, view.width)
}

spec fn is_joined(layer: Layer, above: Layer, below: Layer) -> Bool {
  layer.size == above.size == below.size
    and every c in 0..layer.size { layer[c].is_joined(above[c], below[c]) }
}

proof fn gathered_all(all: Collector, view: View, depth: Size) {
  require all.has_gathered(view, depth, view.height)
  claim are_blend_of(all.fine + all.coarse.layers, view)

  if depth > fine_details {
    blend.ends_awaiting(all.blender, all.coarse, view.shrunk(fine_details), depth - fine_details)
    prove every level in fine_details..depth + 1 {
      blend.has_level(
        all.coarse.layers[level - fine_details],
        view,
        level,
        depth,
        0,
        view.height,
        view.width,
      )
    } by {
      blend.view_shrinks_twice(view, fine_details, level - fine_details)
      blend.shrinks_twice(0, fine_details, depth)
    }
  }
}

proof fn level_of_copies(
  layer: Layer,
  view: View,
  original: pyramid.Image,
  level: Int,
  details: Int,
) {
  require level >= 0, blend.has_level(layer, view, level, details, 0, view.height, view.width)
  require view.images.size >= 1, every image in view.images { image == original }
  claim layer[view.c].is_layer_of(original.shrunk(level), level == details)

  blend.shrinks_twice(0, 0, level + 1)
  (own, image) = (view.shrunk(level), original.shrunk(level))
  prove own.images[0] == image
  prove every y in 0..own.height, x in 0..own.width {
    layer[view.c].at(x, y) == image.layer_at(level == details, x, y)
  } by {
    weights.average_of_copies(
      layer[view.c].at(x, y),
      own.samples_at(level == details, x, y),
      image.layer_at(level == details, x, y),
    )
  }
}

proof fn parts_show(ghosts: Ghosts, parts: [Shot], shots: [Shot], view: View) {
  require shot.are_parts_of(parts, shots), ghosts.shows(shots, view)
  claim ghosts.shows(parts, view)

  prove every k: Size, x: Int, y: Int {
    k >= parts.size
      or parts[k].sample(x, y, view.c) is none
      or parts[k].sample(x, y, view.c) == shots[k].sample(x, y, view.c)
  } by {
    shot.parts_agree(parts[k], shots[k], x, y, view.c)
  }
}

proof fn bands_join(before: Collector, band: Output, fine: [Layer]) {
  require fine.size == before.fine.size == band.layers.size
  require every at in 0..fine.size { is_joined(fine[at], before.fine[at], band.layers[at]) }
  claim every view: View, depth: Size, down: Span {
    if before.is_due(band, view, depth, down) {
      blend.have_blend(fine, view, depth, 0, down.end, view.width)
    }
  }
}
