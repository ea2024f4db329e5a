// Reads a picture in the format that its contents show.
import /src/shot { Shot }
import ./jpeg
import ./png
import ./ppm
import ./reading { Problem }

pub fn decode(file: [u8]) -> Shot {
  if file.starts_with(jpeg.signature) { return jpeg.decode(file) }
  if file.starts_with(png.signature) { return Shot.of(png.decode(file)) }
  if file.starts_with(ppm.signature) { return Shot.of(ppm.decode(file)) }
  fail Problem.unknown_format
}
