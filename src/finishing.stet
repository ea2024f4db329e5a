// Makes the blend ready to list, and writes it.
import ./fitting { Bounds }
import ./formats/writing { Format, Sink }
import ./fusion
import ./layers { Layer }
import ./plane { Side }
import ./sheet { Sheet }

pub data Finish { format: Format, bounds: Bounds? }

// Returns the size that shots of this size are saved at.
pub fn Finish.size_for(self, width: Side, height: Side) -> (Side, Side) {
  if @bounds is some(bounds) { bounds.size_for(width, height) } else { (width, height) }
}

pub fn Finish.write<S: Sink + Owned>(self, take all: List<Layer>, take sink: S) -> S {
  // A blend that's saved as it is can be written as it's rebuilt, without holding all of it.
  bounds = @bounds else {
    Sheet { width, height, .. } = all[0][0]
    return fusion.write_picture(all, writing.start(sink, @format, width, height))
  }

  writing.write_whole(fitting.fit(fusion.to_picture(all), bounds), @format, sink)
}
