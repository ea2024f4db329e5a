// Runs the code that writes files, and keeps what it writes.
import ./bands { Tiling }
import ./fixtures { row_of }
import ./formats/ppm
import ./formats/writing { BandWriter, Format, Sink }
import ./fusion { Blended }
import ./motion { Motion }
import ./picture { Picture }
import ./plane { Side }
import ./study { Study }

data Buffer { bytes: List<u8> = [] }

Buffer is Sink {
  fn write(edit self, bytes: [u8]) { @bytes.extend(bytes) }
}

pub fn encode(source: Picture, format: Format, band_height: Side = 64) -> List<u8> {
  var file = writing.start(Buffer {}, format, source.width, source.height)
  for top in 0..source.height by band_height {
    var writer = BandWriter(format, source.width)
    for y in top..min(top + band_height, source.height) { writer.add(row_of(source, y)) }
    file.add(writer.finish())
  }

  file.finish().bytes
}

pub fn encode_whole(source: Picture, format: Format) -> List<u8> {
  writing.write_whole(source, format, Buffer {}).bytes
}

pub data Fused { picture: Picture, map: Picture, totals: List<Int>, motion: Motion }

pub fn fuse(room: Study, tiling: Tiling = Tiling {}) -> Fused {
  empty = writing.start(Buffer {}, :ppm, room.bracket.width, room.bracket.height)
  (fused, map) = fusion.fuse(room, empty, tiling)
  Fused {
    picture: ppm.decode(fusion.write_picture(fused.blended, empty).bytes),
    map: ppm.decode(map?.bytes else panic("a map was asked for")),
    totals: fused.totals,
    motion: fused.motion,
  }
}

pub fn blend(room: Study, tiling: Tiling) -> Blended {
  empty = writing.start(Buffer {}, :ppm, room.bracket.width, room.bracket.height)
  fusion.fuse(room, empty, tiling).0.blended
}
