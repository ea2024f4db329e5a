// Writes a picture as PNG or PPM, in bands of rows that can be encoded side by side.
import cores
import io
import cpu/simd512
import /src/picture { Picture }
import /src/plane { Side }
import /src/shot { Row }
import ./deflate { Checksum }
import ./png
import ./png_filters
import ./ppm

pub type Format = png | ppm

pub fn format_for(file_name: Str) -> Format? {
  Format.all.first_where(format => file_name.lower_ascii().ends_with(".{format.name}"))
}

// Where a file's bytes go.
pub trait Sink { write(edit self, bytes: [u8]) fails io.Error }

// A file is an opening, the pieces of each band, and a closing that needs their joint checksum.
pub type File<S> { pub readonly format: Format, sink: S, checksum: Checksum = Checksum {} }
pub data EncodedRows { pieces: List<List<u8>> = [], checksum: Checksum = Checksum {} }

pub fn start<S: Sink>(take sink: S, format: Format, width: Side, height: Side) -> File<S> {
  sink.write(match format {
    :png => png.opening(width, height)
    :ppm => ppm.opening(width, height)
  })

  File { format, sink }
}

pub fn File.add<S: Sink>(edit self, band: EncodedRows) {
  for piece in band.pieces { @sink.write(piece) }
  @checksum = @checksum.then(band.checksum)
}

pub fn File.finish<S: Sink>(take self) -> S {
  if @format is :png { @sink.write(png.closing(@checksum)) }
  take @sink
}

// A picture that's all there is cut into bands of about this many pixels.
const band_pixels = 200_000

pub fn write_whole<S: Sink + Owned>(source: Picture, format: Format, take sink: S) -> S {
  Picture { width, height, .. } = source
  band_height = band_pixels.ceil_div(width)
  written = cores.fold(
    List.filled_by(height.ceil_div(band_height), band => band * band_height),
    :in_order,
    start(sink, format, width, height),
    top => {
      var writer = BandWriter(format, width)
      for y in top..min(top + band_height, height) {
        writer.add_colors(source.channel(y, 0), source.channel(y, 1), source.channel(y, 2))
      }

      writer.finish()
    },
    (edit so_far, take encoded) => so_far.add(encoded),
  )

  written.finish()
}

// A PNG's rows are compressed this many bytes at a time, while they're still in the cache.
const piece_size = 300_000

pub type BandWriter {
  format: Format,
  width: Side,
  band: EncodedRows = EncodedRows {},
  above: List<u8> = [],
  pixels: List<u8> = [],
  filtered: List<u8> = [],
  filtered_size: Size = 0,
  scratch: List<u8> = [],
}

pub fn BandWriter.new(format: Format, width: Side) -> BandWriter { BandWriter { format, width } }

pub fn BandWriter.add(edit self, row: Row) {
  @add_colors(row.colors[0][..@width], row.colors[1][..@width], row.colors[2][..@width])
}

fn BandWriter.add_colors(edit self, red: [u8], green: [u8], blue: [u8]) {
  size = 3 * @width
  @pixels.grow_to(size, 0)
  interleave(red, green, blue, edit @pixels)
  if @format is :ppm {
    @band.pieces.push(@pixels.take())
    return
  }

  if @filtered_size + size >= piece_size { @compress() }
  end = @filtered_size + 1 + size
  @filtered.grow_to(end, 0)
  if @above.is_empty() {
    png_filters.apply_alone(@pixels, edit @filtered[@filtered_size..end])
  } else {
    png_filters.apply(@pixels, @above, edit @filtered[@filtered_size..end])
  }

  @filtered_size = end
  swap(edit @above, edit @pixels)
}

pub fn BandWriter.finish(take self) -> EncodedRows {
  @compress()
  @band
}

fn BandWriter.compress(edit self) {
  for piece in @filtered[..@filtered_size].chunks(piece_size) {
    @band.checksum = @band.checksum.then(Checksum.of(piece))
    @band.pieces.push(png.pixel_chunk(piece, edit @scratch))
  }

  @filtered_size = 0
}

// Files have each pixel's red, green and blue together.
simd fn interleave(red: [u8], green: [u8], blue: [u8], edit pixels: [u8]) {
  require green.size == red.size, blue.size == red.size, pixels.size == 3 * red.size

  simd512.enable()
  for x in 0..red.size {
    pixels[3 * x] = red[x]
    pixels[3 * x + 1] = green[x]
    pixels[3 * x + 2] = blue[x]
  }
}
