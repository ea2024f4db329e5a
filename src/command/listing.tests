// The command makes a picture that's ready to list: fitted, brightened and a JPEG.
import io
import server/scenarios { CommandResult, read_file_bytes, run_command, write_file }
import /src/drawn_room { Thing }
import /src/fitting { Bounds }
import /src/fixtures { gray_picture }
import /src/formats/jpeg
import /src/formats/jpeg_writer
import /src/formats/ppm
import /src/formats/writing { Format }
import /src/in_memory
import /src/main { contents, refusal, room_shots, their_ppm, with_shots, write_room }

test "the picture is fitted, and the map and its key stay in the shots' pixels" with scenarios {
  (extension, format) = each(("ppm", Format.ppm), ("png", Format.png))
  with_shots(() => {
    visitor = Thing { surface: :coat, left: 48, top: 8, width: 16, height: 48 }
    write_room([[], [visitor], []])
    key = "#0000ff  51.3% dark.ppm\n#00ff00  25.4% medium.ppm\n#ff0000  23.3% bright.ppm\n"
      + "moved: 32x64 at 40,0, taken from dark.ppm\n"
    expect run_command("{room_shots} -o whole.ppm -m whole-map.ppm")
      == CommandResult { stdout: key }
    expect run_command("{room_shots} -o whole.ppm") == CommandResult { stdout: key }
    expect run_command("{room_shots} -o room.{extension} -m map.ppm --fit 200x31")
      == CommandResult { stdout: key + "size: 47x31\n" }

    fitted = fitting.fit(ppm.decode(contents("whole.ppm")), Bounds { width: 47, height: 31 })
    expect contents("room.{extension}") == in_memory.encode(fitted, format)
    expect contents("map.ppm") == contents("whole-map.ppm")
  })
}

// Blends two copies of a row of pixels, whose colors go up to 127. Expects these lines after the
// key, and these pixels in the picture.
fn expect_finished(pixels: [u8], options: Str, lines: Str, expected: [u8]) {
  for name in ["a.ppm", "b.ppm"] {
    write_file(name, concat(["P6\n{pixels.size / 3} 1\n127\n", pixels]))
  }

  expect run_command("a.ppm b.ppm --out room.ppm {options}")
    == CommandResult { stdout: "#0000ff  50.0% a.ppm\n#ff0000  50.0% b.ppm\n{lines}\n" }
  expect contents("room.ppm")
    == concat(["P6\n# Made by roomblend\n{expected.size / 3} 1\n255\n", expected])
}

test "brightening goes at most halfway to 249, and leaves what's above that" with scenarios {
  with_shots(
    () => expect_finished(
      [20, 10, 0, 50, 45, 30, 60, 80, 100, 127, 120, 100],
      "--brighten 200",
      "level: 100 to 174",
      [70, 35, 0, 174, 157, 104, 134, 180, 225, 255, 241, 201],
    )
  )
}

test "brightening at most triples the level, and fitting never enlarges" with scenarios {
  with_shots(
    () => expect_finished(
      [10, 5, 0, 0, 0, 124],
      "--fit 2048x2048 --brighten 170",
      "size: 2x1\nlevel: 20 to 60",
      [60, 30, 0, 0, 0, 249],
    )
  )
}

test "brightening goes by the fitted picture, which stays if it's bright enough" with scenarios {
  with_shots(
    () => expect_finished(
      [0, 0, 0, 127, 127, 127, 127, 127, 127],
      "--fit 2x2 --brighten 80",
      "size: 2x1\nlevel: 85 to 85",
      [85, 85, 85, 255, 255, 255],
    )
  )
}

test "a malformed or out-of-range value is refused, and nothing is written" with scenarios {
  (option, value) = each(
    ("--fit", "2048"),
    ("--fit", "0x5"),
    ("--fit", "5x1000001"),
    ("--brighten", "0"),
    ("--brighten", "201"),
    ("--brighten", "1.5"),
    ("--quality", "0"),
    ("--quality", "101"),
    ("--quality", "best"),
  )
  with_shots(() => {
    result = run_command("dark.ppm bright.ppm -o out.jpg -m map.ppm {option} {value}")
    expect result.exit_code == 2 and result.stdout == "" and result.stderr.contains(option)
    expect read_file_bytes("out.jpg") is none and read_file_bytes("map.ppm") is none
  })
}

test "a JPEG is written at quality 90, and a later run replaces it" with scenarios {
  name = each("room.jpg", "room.JPG", "room.jpeg")
  with_shots(() => {
    write_room()
    key = "#0000ff  35.0% dark.ppm\n#00ff00  31.3% medium.ppm\n#ff0000  33.8% bright.ppm\n"
    expect run_command("{room_shots} --out room.ppm") == CommandResult { stdout: key }
    expect run_command("{room_shots} --out {name}") == CommandResult { stdout: key }
    expect contents(name) == jpeg_writer.encode(ppm.decode(contents("room.ppm")), 90)

    options = "--fit 50x50 --brighten 160"
    lines = key + "size: 50x33\nlevel: 107 to 160\n"
    expect run_command("{room_shots} --out room.ppm {options}") == CommandResult { stdout: lines }
    expect run_command("{room_shots} --out {name} --quality 80 {options}")
      == CommandResult { stdout: lines }
    expect contents(name) == jpeg_writer.encode(ppm.decode(contents("room.ppm")), 80)
  })
}

test "only the picture can be a JPEG, and only a JPEG has a quality" with scenarios {
  with_shots(() => {
    names = io.list_names(".")
    expect run_command("dark.ppm bright.ppm --out room.jpg --map map.jpg")
      == refusal(2, "map.jpg: the map has to end in .png or .ppm")
    expect run_command("dark.ppm bright.ppm --out room.png --map map.png --quality 90")
      == refusal(2, "room.png: --quality is only for a JPEG")
    expect io.list_names(".") == names
  })
}

test "a JPEG with a side over 65,500 is refused, going by its fitted size" with scenarios {
  set_time_limit(120s)
  with_shots(() => {
    write_file("wide.ppm", their_ppm(gray_picture(65_501, 1, (_, _) => 9)))
    expect run_command("wide.ppm wide.ppm -o room.jpg -m map.ppm")
      == refusal(2, "room.jpg: 65501x1 has a side over a JPEG's 65,500 pixels")
    expect read_file_bytes("room.jpg") is none and read_file_bytes("map.ppm") is none
    expect run_command("wide.ppm wide.ppm -o room.jpg --fit 65500x9").exit_code == 0
    expect jpeg.stated_size(contents("room.jpg")) == (65_500, 1)
  })
}
