// Chooses a picture's format: by its contents to read it, and by its name to write it.
import /src/picture { Picture }
import ./jpeg
import ./png
import ./ppm
import ./reading { Problem }

pub fn decode(file: [u8]) -> Picture {
  if file.starts_with(jpeg.signature) { return jpeg.decode(file) }
  if file.starts_with(png.signature) { return png.decode(file) }
  if file.starts_with(ppm.signature) { return ppm.decode(file) }
  fail Problem.unknown_format
}

pub type OutputFormat = png | ppm

pub fn output_format(file_name: Str) -> OutputFormat? {
  OutputFormat.all.first_where(format => file_name.lower_ascii().ends_with(".{format.name}"))
}

pub fn encode(source: Picture, format: OutputFormat) -> List<u8> {
  match format {
    :png => png.encode(source)
    :ppm => ppm.encode(source)
  }
}

expect output_format("listing/Kitchen.PNG") == :png
expect output_format("a.png.ppm") == :ppm
expect output_format("png") is none
