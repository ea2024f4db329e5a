// Makes the blend ready to list, and writes it.
import ./brightening { Brightness, Levels }
import ./fitting { Bounds }
import ./formats/jpeg_tables { Quality }
import ./formats/jpeg_writer
import ./formats/writing { Format, Sink }
import ./fusion { Blended }
import ./picture { Picture }
import ./plane { Side }
import ./sheet { Sheet }

pub type Encoding = lossless(Format) | jpeg(Quality)
pub data Finish { encoding: Encoding, bounds: Bounds?, brightness: Brightness? }

// Returns the size that shots of this size are saved at.
pub fn Finish.size_for(self, width: Side, height: Side) -> (Side, Side) {
  if @bounds is some(bounds) { bounds.size_for(width, height) } else { (width, height) }
}

// Also returns the picture's level before and after, if it was to be brightened.
pub fn Finish.write<S: Sink + Owned>(self, take blended: Blended, take sink: S) -> (S, Levels?) {
  // A blend that's saved as it is can be written as it's rebuilt, without holding all of it.
  if @encoding is :lossless(format) and @bounds is none and @brightness is none {
    Sheet { width, height, .. } = blended.layers[0][0]
    return (fusion.write_picture(blended, writing.start(sink, format, width, height)), none)
  }

  (finished, levels) = @apply(fusion.to_picture(blended))
  match @encoding {
    :lossless(format) => (writing.write_whole(finished, format, sink), levels)
    :jpeg(quality) => {
      sink.write(jpeg_writer.encode(finished, quality))
      (sink, levels)
    }
  }
}

fn Finish.apply(self, take blend: Picture) -> (Picture, Levels?) {
  fitted = if @bounds is some(bounds) { fitting.fit(blend, bounds) } else { blend }
  wanted = @brightness else return (fitted, none)
  (brightened, levels) = brightening.brighten(fitted, wanted)
  (brightened, levels)
}
