// These tests run the real main on a simulated machine.
import file_details
import random
import sim
import server/scenarios {
  CommandResult, check_all_or_nothing, check_concurrent, main_host, read_file_bytes, run_command,
  write_file,
}
import ./drawn_room {
  Exposure, Surface, Thing, count_specks, draw, largest_difference, painted, shoot,
}
import ./fixtures { gray_picture, picture_of }
import ./formats/jpeg
import ./formats/made_up_jpeg
import ./formats/ppm
import ./formats/writing { Format }
import ./in_memory
import ./picture { Picture }

fn our_png(shown: Picture) -> List<u8> { in_memory.encode(shown, :png) }
fn our_ppm(shown: Picture) -> List<u8> { in_memory.encode(shown, :ppm) }

// These two lack our note, as the files of earlier versions and of other programs do.
fn their_ppm(shot: Picture) -> List<u8> { our_ppm(shot).replace("# Made by roomblend\n", "") }

fn their_png(shot: Picture) -> List<u8> {
  // A chunk is 4 bytes of size, 4 of name, its contents and a checksum of 4 bytes.
  ours = our_png(shot)
  note = (ours.find_bytes("tEXt") else panic("our PNG has a note")) - 4
  size = Int(ours.be32(note) else panic("a chunk has a size"))
  concat([ours[..note], ours[note + 12 + size..]])
}

fn flat(level: Int) -> Picture { gray_picture(4, 3, (_, _) => level) }

// Runs a test's commands on a machine that has two shots, which are equally far from middle gray.
fn with_shots(scene: fn()) {
  scenarios.run(main, autostart: false, () => {
    write_file("dark.ppm", their_ppm(flat(55)))
    write_file("bright.ppm", their_ppm(flat(200)))
    scene()
  })
}

fn contents(name: Str) -> List<u8> { read_file_bytes(name) else panic("{name} is missing") }

fn refusal(exit_code: Int, message: Str) -> CommandResult {
  CommandResult { exit_code, stderr: "roomblend: {message}\n" }
}

test "it writes the blend and its map, and prints the map's key" with scenarios {
  with_shots(() => {
    expect run_command("bright.ppm dark.ppm -o out.ppm -m map.ppm")
      == CommandResult { stdout: "#0000ff  50.0% dark.ppm\n#ff0000  50.0% bright.ppm\n" }
    expect read_file_bytes("map.ppm") == our_ppm(picture_of(4, 3, (_, _) => [128, 0, 128]))
    expect read_file_bytes("out.ppm") == our_ppm(flat(128))
  })
}

test "without a map, it writes just the blend, and still prints the key" with scenarios {
  with_shots(() => {
    names = io.list_names(".")
    expect run_command("bright.ppm dark.ppm -o out.ppm")
      == CommandResult { stdout: "#0000ff  50.0% dark.ppm\n#ff0000  50.0% bright.ppm\n" }
    expect read_file_bytes("out.ppm") == our_ppm(flat(128))
    expect io.list_names(".") == names + ["out.ppm"]
  })
}

// Writes the drawn room's shots, with these people in each from dark to bright.
fn write_room(by_shot: [List<Thing>] = [[], [], []]) {
  for k, exposure in Exposure.all { write_shot(exposure, shoot(exposure, by_shot[k])) }
}

const room_shots = "dark.ppm medium.ppm bright.ppm"

fn write_shot(exposure: Exposure, shot: Picture) {
  write_file("{exposure.name}.ppm", their_ppm(shot))
}

// Gives that room a view that's a level short of burning out in the dark shot, in every other
// stripe. The other shots have it white.
fn write_bright_view(stripes: [[Int; 3]; 2], walls: [[Int; 3]; 3]) {
  for k, exposure in Exposure.all {
    var colors = exposure.colors()
    colors[Int(Surface.wall)] = walls[k]
    for at, surface in [Surface.cloud, :sky] {
      colors[Int(surface)] = if exposure is :dark { stripes[at] } else { [127; 3] }
    }

    write_shot(exposure, draw(colors, []))
  }
}

const bright_sky: [[Int; 3]; 2] = [[76, 102, 126], [76, 102, 127]]

fn expect_smooth(shots: Str, key: Str) {
  expect run_command("{shots} --out room.ppm") == CommandResult { stdout: key }
  pictures = shots.words().map(name => ppm.decode(contents(name)))
  expect count_specks(ppm.decode(contents("room.ppm")), pictures) < 20
}

test "a sky that the dark shot just burns out is smooth" with scenarios {
  with_shots(() => {
    write_bright_view(bright_sky, Surface.wall.colors)
    key = "#0000ff  23.9% dark.ppm\n#00ff00  36.8% medium.ppm\n#ff0000  39.3% bright.ppm\n"
    expect run_command("{room_shots} --out room.png --fit 48x48")
      == CommandResult { stdout: key + "size: 48x32\n" }
    expect_smooth(room_shots, key)
    expect_smooth("dark.ppm bright.ppm", "#0000ff  33.9% dark.ppm\n#ff0000  66.1% bright.ppm\n")
  })
}

test "so is a lawn, between red walls" with scenarios {
  with_shots(() => {
    write_bright_view([[104, 126, 66], [104, 127, 66]], [[24, 6, 6], [52, 13, 13], [102, 26, 26]])
    expect_smooth(
      room_shots,
      "#0000ff  22.6% dark.ppm\n#00ff00  14.7% medium.ppm\n#ff0000  62.7% bright.ppm\n",
    )
  })
}

test "so is a sunlit floor" with scenarios {
  with_shots(() => {
    for exposure in Exposure.all {
      var shot = shoot(exposure, [])
      for top in 48..64 by 4 {
        stripe = Thing { surface: :pale_board, left: 32, top, width: 48, height: 4 }
        color = if exposure is :dark { [127 - top / 4 % 2, 104, 68] } else { [127; 3] }
        shot = painted(shot, stripe, color)
      }

      write_shot(exposure, shot)
    }

    expect_smooth(
      room_shots,
      "#0000ff  43.3% dark.ppm\n#00ff00  32.4% medium.ppm\n#ff0000  24.2% bright.ppm\n",
    )
  })
}

test "copies of a shot with such a sky give just its pixels" with scenarios {
  with_shots(() => {
    write_bright_view(bright_sky, Surface.wall.colors)
    for name in ["a.ppm", "b.ppm"] { write_file(name, contents("dark.ppm")) }
    expect run_command("a.ppm b.ppm --out room.ppm")
      == CommandResult { stdout: "#0000ff  50.0% a.ppm\n#ff0000  50.0% b.ppm\n" }
    expect ppm.decode(contents("room.ppm")) == ppm.decode(contents("a.ppm"))
  })
}

test "the picture is fitted, and the map and its key stay in the shots' pixels" with scenarios {
  (extension, format) = each(("ppm", Format.ppm), ("png", Format.png))
  with_shots(() => {
    visitor = Thing { surface: :coat, left: 48, top: 8, width: 16, height: 48 }
    write_room([[], [visitor], []])
    key = "#0000ff  51.3% dark.ppm\n#00ff00  25.4% medium.ppm\n#ff0000  23.3% bright.ppm\n"
      + "moved: 32x64 at 40,0, taken from dark.ppm\n"
    expect run_command("{room_shots} -o whole.ppm -m whole-map.ppm")
      == CommandResult { stdout: key }
    expect run_command("{room_shots} -o whole.ppm") == CommandResult { stdout: key }
    expect run_command("{room_shots} -o room.{extension} -m map.ppm --fit 200x31")
      == CommandResult { stdout: key + "size: 47x31\n" }

    fitted = fitting.fit(ppm.decode(contents("whole.ppm")), Bounds { width: 47, height: 31 })
    expect contents("room.{extension}") == in_memory.encode(fitted, format)
    expect contents("map.ppm") == contents("whole-map.ppm")
  })
}

const agent = Thing { surface: :coat, left: 4, top: 12, width: 8, height: 40 }

// Expects room.ppm to be within 4 levels of what these shots give with nobody in them.
fn expect_empty_room(shots: Str) {
  write_room()
  expect run_command("{shots} --out empty.ppm").exit_code == 0
  expect largest_difference(ppm.decode(contents("room.ppm")), ppm.decode(contents("empty.ppm")))
    <= 4
}

test "an agent who had left by the preferred shot is left out" with scenarios {
  with_shots(() => {
    write_room([[], [agent], [agent]])
    key = "#0000ff  52.6% dark.ppm\n#00ff00  20.2% medium.ppm\n#ff0000  27.2% bright.ppm\n"
      + "moved: 20x56 at 0,4, taken from dark.ppm\n"
    expect run_command("{room_shots} --out room.jpg --fit 48x48 --prefer dark.ppm")
      == CommandResult { stdout: key + "size: 48x32\n" }
    expect run_command("{room_shots} --out room.ppm --map map.ppm --prefer dark.ppm")
      == CommandResult { stdout: key }

    map = ppm.decode(contents("map.ppm"))
    expect [0, 1, 2].map(color => map.channel(30, color)[8]) == [0, 0, 255]
    expect_empty_room(room_shots)
  })
}

test "the preferred shot may be spelled any way, and the key has it as given" with scenarios {
  spelling = each("dark.ppm", "./dark.ppm", "folder/../dark.ppm", "link.ppm")
  with_shots(() => {
    write_room([[], [], [Thing { ..agent, top: 20, height: 32 }]])
    io.make_folders("folder")
    file_details.make_symlink("dark.ppm", "link.ppm")
    key = "#0000ff  55.2% dark.ppm\n#ff0000  44.8% bright.ppm\n"
      + "moved: 20x48 at 0,12, taken from dark.ppm\n"
    expect run_command("bright.ppm dark.ppm --out room.ppm --prefer {spelling}")
      == CommandResult { stdout: key }
    expect_empty_room("bright.ppm dark.ppm")
  })
}

test "someone who is only in the preferred shot is in the picture" with scenarios {
  with_shots(() => {
    write_room([[], [agent], []])
    key = "#0000ff  34.4% dark.ppm\n#00ff00  38.4% medium.ppm\n#ff0000  27.2% bright.ppm\n"
      + "moved: 20x56 at 0,4, taken from medium.ppm\n"
    expect run_command("--prefer medium.ppm medium.ppm bright.ppm dark.ppm --out room.ppm")
      == CommandResult { stdout: key }

    room = ppm.decode(contents("room.ppm"))
    [red, green, blue] =
      [0, 1, 2].map(color => Int(room.channel(30, color)[8])) else panic("a pixel has three colors")
    expect blue > 2 * max(red, green)
  })
}

test "every place comes from the preferred shot" with scenarios {
  with_shots(() => {
    write_room([[], [agent], [agent, Thing { ..agent, left: 56, top: 8, width: 16 }]])
    key = "#0000ff  64.8% dark.ppm\n#00ff00  14.6% medium.ppm\n#ff0000  20.6% bright.ppm\n"
      + "moved: 32x56 at 48,0, taken from dark.ppm\nmoved: 20x56 at 0,4, taken from dark.ppm\n"
    expect run_command("{room_shots} --out room.ppm --prefer dark.ppm")
      == CommandResult { stdout: key }
    expect_empty_room(room_shots)
  })
}

test "where nothing moved, --prefer changes no picture, map or key" with scenarios {
  with_shots(() => {
    write_room()
    key = "#0000ff  35.0% dark.ppm\n#00ff00  31.3% medium.ppm\n#ff0000  33.8% bright.ppm\n"
    expect run_command("{room_shots} -o usual.ppm -m usual-map.ppm")
      == CommandResult { stdout: key }
    expect run_command("{room_shots} -o room.ppm -m map.ppm --prefer bright.ppm")
      == CommandResult { stdout: key }
    expect contents("room.ppm") == contents("usual.ppm")
    expect contents("map.ppm") == contents("usual-map.ppm")
  })
}

test "a preferred file that isn't a shot is named, and nothing is written" with scenarios {
  name = each("medium.ppm", "copy.ppm", "gone.ppm", "room.ppm", ".")
  with_shots(() => {
    write_file("medium.ppm", their_ppm(flat(120)))
    write_file("copy.ppm", contents("dark.ppm"))
    names = io.list_names(".")
    expect run_command("dark.ppm bright.ppm --out room.ppm --map map.ppm --prefer {name}")
      == refusal(2, "{name}: --prefer needs one of this run's shots")
    expect io.list_names(".") == names
  })
}

// Blends two copies of a row of pixels, whose colors go up to 127. Expects these lines after the
// key, and these pixels in the picture.
fn expect_finished(pixels: [u8], options: Str, lines: Str, expected: [u8]) {
  for name in ["a.ppm", "b.ppm"] {
    write_file(name, concat(["P6\n{pixels.size / 3} 1\n127\n", pixels]))
  }

  expect run_command("a.ppm b.ppm --out room.ppm {options}")
    == CommandResult { stdout: "#0000ff  50.0% a.ppm\n#ff0000  50.0% b.ppm\n{lines}\n" }
  expect contents("room.ppm")
    == concat(["P6\n# Made by roomblend\n{expected.size / 3} 1\n255\n", expected])
}

test "brightening goes at most halfway to 249, and leaves what's above that" with scenarios {
  with_shots(
    () => expect_finished(
      [20, 10, 0, 50, 45, 30, 60, 80, 100, 127, 120, 100],
      "--brighten 200",
      "level: 100 to 174",
      [70, 35, 0, 174, 157, 104, 134, 180, 225, 255, 241, 201],
    )
  )
}

test "brightening at most triples the level, and fitting never enlarges" with scenarios {
  with_shots(
    () => expect_finished(
      [10, 5, 0, 0, 0, 124],
      "--fit 2048x2048 --brighten 170",
      "size: 2x1\nlevel: 20 to 60",
      [60, 30, 0, 0, 0, 249],
    )
  )
}

test "brightening goes by the fitted picture, which stays if it's bright enough" with scenarios {
  with_shots(
    () => expect_finished(
      [0, 0, 0, 127, 127, 127, 127, 127, 127],
      "--fit 2x2 --brighten 80",
      "size: 2x1\nlevel: 85 to 85",
      [85, 85, 85, 255, 255, 255],
    )
  )
}

test "a malformed or out-of-range value is refused, and nothing is written" with scenarios {
  (option, value) = each(
    ("--fit", "2048"),
    ("--fit", "0x5"),
    ("--fit", "5x1000001"),
    ("--brighten", "0"),
    ("--brighten", "201"),
    ("--brighten", "1.5"),
    ("--quality", "0"),
    ("--quality", "101"),
    ("--quality", "best"),
  )
  with_shots(() => {
    result = run_command("dark.ppm bright.ppm -o out.jpg -m map.ppm {option} {value}")
    expect result.exit_code == 2 and result.stdout == "" and result.stderr.contains(option)
    expect read_file_bytes("out.jpg") is none and read_file_bytes("map.ppm") is none
  })
}

test "a shot's format goes by its contents, and an output's by its name" with scenarios {
  with_shots(() => {
    write_file("bright", their_png(flat(200)))
    expect run_command("dark.ppm bright -o out.png -m map.ppm")
      == CommandResult { stdout: "#0000ff  50.0% dark.ppm\n#ff0000  50.0% bright\n" }
    expect read_file_bytes("out.png") == our_png(flat(128))
    expect run_command("dark.ppm bright -o out.gif -m map.ppm")
      == refusal(2, "out.gif: the picture has to end in .jpg, .jpeg, .png or .ppm")
  })
}

test "a shot that can't be used is named, and nothing is written" with scenarios {
  with_shots(() => {
    write_file("notes.txt", "three bedrooms")
    write_file("tall.ppm", their_ppm(gray_picture(3, 4, (_, _) => 9)))
    expect run_command("dark.ppm gone.ppm -o out.ppm -m map.ppm")
      == refusal(2, "gone.ppm: no such file or folder")
    expect run_command("dark.ppm notes.txt -o out.ppm -m map.ppm")
      == refusal(1, "notes.txt: it isn't a JPEG, PNG or binary PPM picture")
    expect run_command("notes.txt gone.ppm -o out.ppm -m map.ppm")
      == refusal(1, "notes.txt: it isn't a JPEG, PNG or binary PPM picture")
    expect run_command("dark.ppm tall.ppm -o out.ppm -m map.ppm")
      == refusal(1, "tall.ppm is 3x4, but dark.ppm is 4x3")
    expect read_file_bytes("out.ppm") is none
  })
}

test "a shot of over 250,000,000 pixels is refused, even if they're missing" with scenarios {
  with_shots(() => {
    write_file("vast.ppm", "P6\n25001 10000\n255\nABC")
    write_file("largest.ppm", "P6\n25000 10000\n255\nABC")
    expect run_command("vast.ppm vast.ppm --out room.ppm --map map.ppm")
      == refusal(1, "vast.ppm: the picture is too large: 25001x10000 is over 250,000,000 pixels")
    expect run_command("largest.ppm largest.ppm --out room.ppm --map map.ppm")
      == refusal(1, "largest.ppm: the picture is cut short")
    expect read_file_bytes("room.ppm") is none and read_file_bytes("map.ppm") is none
  })
}

test "a PPM may have a comment right after each of its numbers" with scenarios {
  with_shots(() => {
    write_file("noted.ppm", "P6\n2#wide\n1#high\n255#most\nABCDEF")
    write_file("plain.ppm", "P6\n2 1\n255\nABCDEF")
    expect run_command("noted.ppm plain.ppm --out room.ppm --map map.ppm")
      == CommandResult { stdout: "#0000ff  50.0% noted.ppm\n#ff0000  50.0% plain.ppm\n" }
    expect read_file_bytes("room.ppm") == "P6\n# Made by roomblend\n2 1\n255\nABCDEF".bytes
  })
}

test "one shot isn't enough" with scenarios {
  with_shots(() => {
    result = run_command("dark.ppm -o out.ppm -m map.ppm")
    expect result.exit_code == 2 and result.stderr.contains("give at least two shots")
  })
}

test "a shot is never overwritten" with scenarios {
  with_shots(() => {
    expect run_command("dark.ppm bright.ppm -o ./bright.ppm -m map.ppm")
      == refusal(2, "bright.ppm: a shot can't be an output too")
    expect run_command("dark.ppm bright.ppm -o out.ppm -m bright.ppm")
      == refusal(2, "bright.ppm: a shot can't be an output too")
    expect read_file_bytes("bright.ppm") == their_ppm(flat(200))
  })
}

test "a JPEG is written at quality 90, and a later run replaces it" with scenarios {
  name = each("room.jpg", "room.JPG", "room.jpeg")
  with_shots(() => {
    write_room()
    key = "#0000ff  35.0% dark.ppm\n#00ff00  31.3% medium.ppm\n#ff0000  33.8% bright.ppm\n"
    expect run_command("{room_shots} --out room.ppm") == CommandResult { stdout: key }
    expect run_command("{room_shots} --out {name}") == CommandResult { stdout: key }
    expect contents(name) == jpeg_writer.encode(ppm.decode(contents("room.ppm")), 90)

    options = "--fit 50x50 --brighten 160"
    lines = key + "size: 50x33\nlevel: 107 to 160\n"
    expect run_command("{room_shots} --out room.ppm {options}") == CommandResult { stdout: lines }
    expect run_command("{room_shots} --out {name} --quality 80 {options}")
      == CommandResult { stdout: lines }
    expect contents(name) == jpeg_writer.encode(ppm.decode(contents("room.ppm")), 80)
  })
}

test "only the picture can be a JPEG, and only a JPEG has a quality" with scenarios {
  with_shots(() => {
    names = io.list_names(".")
    expect run_command("dark.ppm bright.ppm --out room.jpg --map map.jpg")
      == refusal(2, "map.jpg: the map has to end in .png or .ppm")
    expect run_command("dark.ppm bright.ppm --out room.png --map map.png --quality 90")
      == refusal(2, "room.png: --quality is only for a JPEG")
    expect io.list_names(".") == names
  })
}

test "a JPEG with a side over 65,500 is refused, going by its fitted size" with scenarios {
  set_time_limit(120s)
  with_shots(() => {
    write_file("wide.ppm", their_ppm(gray_picture(65_501, 1, (_, _) => 9)))
    expect run_command("wide.ppm wide.ppm -o room.jpg -m map.ppm")
      == refusal(2, "room.jpg: 65501x1 has a side over a JPEG's 65,500 pixels")
    expect read_file_bytes("room.jpg") is none and read_file_bytes("map.ppm") is none
    expect run_command("wide.ppm wide.ppm -o room.jpg --fit 65500x9").exit_code == 0
    expect jpeg.stated_size(contents("room.jpg")) == (65_500, 1)
  })
}

const original: [u8] = embed "formats/samples/balloon.jpg"

fn kept(name: Str) -> CommandResult {
  refusal(2, "{name}: it's already there, and isn't a file that this command wrote")
}

test "a file with a JPEG's name is only replaced if it's empty or as we wrote it" with scenarios {
  with_shots(() => {
    write_file("dark.jpg", "")
    expect run_command("dark.ppm bright.ppm --out dark.jpg").exit_code == 0

    // An editor has kept our note in the second, and the third has one of ours as its thumbnail.
    ours = contents("dark.jpg")
    edited = concat([ours[..42], original[2..]])
    holder = concat([original[..2], made_up_jpeg.segment_of(0xe1, ours), original[2..]])
    for other in [copy original, edited, holder, copy ours[..ours.size - 1], their_ppm(flat(55))] {
      write_file("dark.jpg", other)
      expect run_command("--out dark.jpg dark.ppm bright.ppm --map map.png") == kept("dark.jpg")
      expect contents("dark.jpg") == other and read_file_bytes("map.png") is none
    }

    io.make_folders("folder.jpg")
    expect run_command("dark.ppm bright.ppm --out folder.jpg") == kept("folder.jpg")
  })
}

test "two runs can write one JPEG at once" with scenarios {
  with_shots(() => {
    check_concurrent("dark.ppm bright.ppm -o room.jpg", "dark.ppm dark.ppm -o room.jpg")
  })
}

test "someone else's JPEG isn't replaced under another name" with scenarios {
  (is_linked, outputs) = (each(false, true), each("-o old.png -m new.png", "-o new.png -m old.png"))
  with_shots(() => {
    holder = if is_linked { "camera" } else { "old.png" }
    write_file(holder, original)
    if is_linked { file_details.make_symlink("camera", "old.png") }
    expect run_command("dark.ppm bright.ppm {outputs}") == kept("old.png")
    expect contents(holder) == original and read_file_bytes("new.png") is none
  })
}

test "nor is a file that isn't a picture, through a link" with scenarios {
  with_shots(() => {
    write_file("camera.jpg", "a damaged original")
    file_details.make_symlink("camera.jpg", "out.png")
    expect run_command("dark.ppm bright.ppm -o out.png") == kept("out.png")
    expect contents("camera.jpg") == "a damaged original".bytes
  })
}

test "a shot isn't lost if the name after --out is forgotten" with scenarios {
  with_shots(() => {
    for (name, level) in [("dark", "\u{14}"), ("medium", "2"), ("bright", "d")] {
      write_file("{name}.ppm", "P6\n2 1\n127\n{level.repeat(6)}")
    }

    expect run_command("--out bright.ppm dark.ppm medium.ppm") == kept("bright.ppm")
    expect contents("bright.ppm") == "P6\n2 1\n127\ndddddd".bytes
  })
}

test "the map doesn't replace someone else's file" with scenarios {
  with_shots(() => {
    write_file("plan.png", "my floor plan\n")
    expect run_command("dark.ppm bright.ppm --out room.jpg --map plan.png") == kept("plan.png")
    expect contents("plan.png") == "my floor plan\n".bytes and read_file_bytes("room.jpg") is none
  })
}

const original_png: [u8] = embed "formats/samples/balloon.png"

// Every kind of output, as the options that write it and its name.
const all_outputs: List<(Text, Text)> = [
  ("-o old.jpg -m new.png", "old.jpg"),
  ("-o old.png -m new.png", "old.png"),
  ("-o old.ppm -m new.png", "old.ppm"),
  ("-o old.png -m new.png --fit 2x2", "old.png"),
  ("-o old.ppm -m new.png --brighten 170", "old.ppm"),
  ("-o new.png -m old.png", "old.png"),
  ("-o new.png -m old.ppm", "old.ppm"),
]

test "no output replaces a file that it didn't write, whatever that holds" (
  some_bytes: List<u8>,
  seed: Int,
) with scenarios {
  var rng = random.new(seed)
  others: List<List<u8>> = [
    copy original,
    copy original_png,
    their_png(flat(9)),
    copy "P6\n1 1\n255\nabc".bytes,
    copy "P6\n# roomblend is next\n1 1\n255\nabc".bytes,
    [u8(rng.below(256))],
  ]

  with_shots(() => {
    for whole in others {
      size = if rng.below(2) == 0 { whole.size } else { 1 + rng.below(whole.size) }
      other = concat([whole[..size], some_bytes])
      (outputs, name) = all_outputs[rng.below(all_outputs.size)]
      write_file(name, other)
      expect run_command("dark.ppm bright.ppm {outputs}") == kept(name)
      expect contents(name) == other and read_file_bytes("new.png") is none
    }
  })
}

test "every output replaces an empty file, and one that it wrote" with scenarios {
  (outputs, name) = each(all_outputs)
  with_shots(() => {
    write_file(name, "")
    expect run_command("dark.ppm dark.ppm dark.ppm {outputs}").exit_code == 0
    first = contents(name)
    expect run_command("dark.ppm bright.ppm {outputs}").exit_code == 0
    expect not first.is_empty() and contents(name) != first
  })
}

type Arrival = refused | replaced | after_saving

test "an original that arrives during a run is kept, unless it comes after the last look"
    with scenarios {
  (name, other) = (each("out.png", "map.png"), each(original, original_png))
  with_shots(() => {
    var outcomes = List<Arrival>()
    loop {
      for output in ["out.png", "map.png"] { io.remove("./{output}") }
      (result, arrived) = sim.pause_at_file_operation(
        outcomes.size + 1,
        1m,
        () => run_command("dark.ppm bright.ppm -o out.png -m map.png"),
        _ => write_file(name, other),
      )

      if arrived is none { break }
      if result == kept(name) {
        expect contents(name) == other
        outcomes.push(:refused)
      } else {
        expect result.exit_code == 0
        outcomes.push(if contents(name) == other { :after_saving } else { :replaced })
      }
    }

    // Just the two file operations that end a save come after that look.
    expect outcomes.count(outcome => outcome is :replaced) == 2
    outcomes.dedup()
    expect outcomes == [:refused, :replaced, :after_saving]
  })
}

fn mixed_in(name: Str) -> CommandResult {
  refusal(1, "{name}: this command wrote it, so it can't be blended with a camera's shots")
}

test "a second run doesn't take the first one's picture or map for a shot" with scenarios {
  with_shots(() => {
    write_room()
    key = "#0000ff  35.0% dark.ppm\n#00ff00  31.3% medium.ppm\n#ff0000  33.8% bright.ppm\n"
    write_file("room.ppm", "")
    expect run_command("{room_shots} --out room.ppm --map map.png") == CommandResult { stdout: key }
    expect run_command("{room_shots} --out room.jpg --map map.png") == CommandResult { stdout: key }

    expect run_command("{room_shots} room.jpg --out again.png") == mixed_in("room.jpg")
    expect run_command("{room_shots} map.png room.ppm --out again.png") == mixed_in("map.png")
    expect read_file_bytes("again.png") is none

    expect run_command("{room_shots} --out room.ppm") == CommandResult { stdout: key }
    expect run_command("room.ppm room.ppm --out copy.png")
      == CommandResult { stdout: "#0000ff  50.0% room.ppm\n#ff0000  50.0% room.ppm\n" }
  })
}

test "any mix of our files and others is refused, and either kind alone is blended" (seed: Int)
    with scenarios {
  var rng = random.new(seed)
  shown = jpeg.decode(original).to_picture()
  ours = [our_png(shown), our_ppm(shown), jpeg_writer.encode(shown, 90)]
  others = [their_png(shown), their_ppm(shown), copy original]
  are_ours = List.filled_by(2 + rng.below(3), _ => rng.below(2) == 0)
  with_shots(() => {
    names = List.filled_by(are_ours.size, at => "shot{at}")
    for at, name in names {
      write_file(name, if are_ours[at] { ours[rng.below(3)] } else { others[rng.below(3)] })
    }

    result = run_command("{names.join(" ")} -o out.png -m map.png")
    if are_ours.find(true) is some(first) and are_ours.has(false) {
      expect result == mixed_in(names[first])
      expect read_file_bytes("out.png") is none and read_file_bytes("map.png") is none
    } else {
      expect result.exit_code == 0
    }
  })
}

test "a fitted picture among the shots is named as ours, and not for its size" with scenarios {
  with_shots(() => {
    expect run_command("dark.ppm bright.ppm -o a.jpg --fit 2x2").exit_code == 0
    expect run_command("a.jpg bright.ppm dark.ppm -o again.png") == mixed_in("a.jpg")
  })
}

test "the map can't replace the picture" with scenarios {
  with_shots(() => {
    expect run_command("dark.ppm bright.ppm -o out.ppm -m ./out.ppm")
      == refusal(2, "the picture and its map need separate files")
  })
}

// The ways that another name can lead to out.ppm.
type Alias = link | link_to_link | linked_folder | capitals

fn make_alias(alias: Alias) -> Str {
  match alias {
    :link => {
      file_details.make_symlink("out.ppm", "other.ppm")
      "other.ppm"
    }
    :link_to_link => {
      file_details.make_symlink("out.ppm", "between.ppm")
      file_details.make_symlink("between.ppm", "other.ppm")
      "other.ppm"
    }
    :linked_folder => {
      file_details.make_symlink(".", "again")
      "again/out.ppm"
    }
    :capitals => {
      main_host().edit_disk(disk => { disk.ignores_case = true })
      "OUT.ppm"
    }
  }
}

test "two names for one output are refused, and an earlier picture is kept" with scenarios {
  (alias, is_map, was_there) = (each(Alias.all), each(true, false), each(false, true))
  with_shots(() => {
    other = make_alias(alias)
    if was_there { write_file("out.ppm", our_ppm(flat(9))) }
    outputs = if is_map { "-o out.ppm -m {other}" } else { "-o {other} -m out.ppm" }
    expect run_command("dark.ppm bright.ppm {outputs}")
      == refusal(2, "the picture and its map need separate files")
    if was_there { expect read_file_bytes("out.ppm") == our_ppm(flat(9)) }
  })
}

test "an output that can't be written is reported" with scenarios {
  with_shots(() => {
    expect run_command("dark.ppm bright.ppm -o gone/out.ppm -m map.ppm")
      == refusal(3, "gone/out.ppm: no such file or folder")
    expect read_file_bytes("map.ppm") is not none
  })
}

test "the picture isn't replaced unless its map has been" with scenarios {
  with_shots(() => {
    write_file("out.ppm", our_ppm(flat(9)))
    expect run_command("dark.ppm bright.ppm -o out.ppm -m gone/map.ppm")
      == refusal(3, "gone/map.ppm: no such file or folder")
    expect read_file_bytes("out.ppm") == our_ppm(flat(9))
  })
}

test "whatever fails, each output is the old one or the new one" with scenarios {
  other = each("map.ppm", "out.ppm")
  with_shots(() => {
    write_file("out.ppm", our_ppm(flat(9)))
    write_file("map.ppm", our_ppm(flat(7)))
    check_all_or_nothing("dark.ppm bright.ppm -o out.ppm -m map.ppm", ignored_files: [other])
  })
}

test "whatever fails, a JPEG is the old one or the new one" with scenarios {
  with_shots(() => {
    expect run_command("dark.ppm dark.ppm -o room.jpg").exit_code == 0
    check_all_or_nothing("dark.ppm bright.ppm -o room.jpg --fit 2x2 --brighten 170")
  })
}
