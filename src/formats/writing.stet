// Writes a picture as PNG or PPM, in bands of rows that can be encoded side by side.
import parallel
import cpu/simd512
import /src/picture { Picture }
import /src/plane { Side }
import ./deflate { Checksum }
import ./png
import ./png_filters
import ./ppm

pub type Format = png | ppm

pub fn format_for(file_name: Str) -> Format? {
  Format.all.first_where(format => file_name.lower_ascii().ends_with(".{format.name}"))
}

// A file is its opening, the pieces of each band, and a closing that needs their joint checksum.
pub data Band { pieces: List<List<u8>> = [], checksum: Checksum = Checksum {} }

pub fn Format.opening(self, width: Side, height: Side) -> List<u8> {
  match self {
    :png => png.opening(width, height)
    :ppm => ppm.opening(width, height)
  }
}

pub fn Format.closing(self, checksum: Checksum) -> List<u8> {
  match self {
    :png => png.closing(checksum)
    :ppm => []
  }
}

// A PNG's rows are compressed this many bytes at a time, while they're still in the cache.
const piece_size = 300_000

pub type BandWriter {
  format: Format,
  band: Band = Band {},
  above: List<u8> = [],
  pixels: List<u8> = [],
  filtered: List<u8> = [],
  filtered_size: Size = 0,
  scratch: List<u8> = [],
}

pub fn BandWriter.new(format: Format) -> BandWriter { BandWriter { format } }

// Adds a row that's laid out as a Picture's is.
pub fn BandWriter.add(edit self, row: [u8]) {
  width = row.size / 3
  @pixels.grow_to(row.size, 0)
  interleave(row.chunk(0, width), row.chunk(1, width), row.chunk(2, width), edit @pixels)
  if @format is :ppm {
    @band.pieces.push(@pixels.take())
    return
  }

  if @filtered_size + row.size >= piece_size { @compress() }
  end = @filtered_size + 1 + row.size
  @filtered.grow_to(end, 0)
  if @above.is_empty() {
    png_filters.apply_alone(@pixels, edit @filtered[@filtered_size..end])
  } else {
    png_filters.apply(@pixels, @above, edit @filtered[@filtered_size..end])
  }

  @filtered_size = end
  swap(edit @above, edit @pixels)
}

pub fn BandWriter.finish(take self) -> Band {
  @compress()
  @band
}

fn BandWriter.compress(edit self) {
  for piece in @filtered[..@filtered_size].chunks(piece_size) {
    @band.checksum = @band.checksum.then(Checksum.of(piece))
    @band.pieces.push(png.pixel_chunk(piece, edit @scratch))
  }

  @filtered_size = 0
}

// Files have each pixel's red, green and blue together.
simd fn interleave(red: [u8], green: [u8], blue: [u8], edit pixels: [u8]) {
  require green.size == red.size, blue.size == red.size, pixels.size == 3 * red.size

  simd512.enable()
  for x in 0..red.size {
    pixels[3 * x] = red[x]
    pixels[3 * x + 1] = green[x]
    pixels[3 * x + 2] = blue[x]
  }
}

// Returns a whole file.
pub fn encode(source: Picture, format: Format, band_height: Side = 64) -> List<u8> {
  bands = parallel.map(source.rows.chunks(band_height).list(), rows => {
    var writer = BandWriter(format)
    for row in rows { writer.add(row) }
    writer.finish()
  })

  var file = format.opening(source.width, source.height), checksum = Checksum {}
  for band in take bands {
    for piece in band.pieces { file.extend(piece) }
    checksum = checksum.then(band.checksum)
  }

  file + format.closing(checksum)
}
