// Reads a picture in the format that its contents show.
import /src/picture { Picture }
import ./jpeg
import ./png
import ./ppm
import ./reading { Problem }

pub fn decode(file: [u8]) -> Picture {
  if file.starts_with(jpeg.signature) { return jpeg.decode(file).to_picture() }
  if file.starts_with(png.signature) { return png.decode(file) }
  if file.starts_with(ppm.signature) { return ppm.decode(file) }
  fail Problem.unknown_format
}
