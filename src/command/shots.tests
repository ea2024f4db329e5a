// Which files the command takes as shots, and which it refuses.
import random
import server/scenarios { CommandResult, read_file_bytes, run_command, write_file }
import /src/fixtures { gray_picture }
import /src/formats/jpeg
import /src/formats/jpeg_writer
import /src/main {
  contents, expect_refusal, flat, original, our_png, our_ppm, refusal, room_shots, their_png,
  their_ppm, with_shots, write_room,
}

test "a shot's format goes by its contents, and an output's by its name" with scenarios {
  with_shots(() => {
    write_file("bright", their_png(flat(200)))
    expect run_command("dark.ppm bright -o out.png -m map.ppm")
      == CommandResult { stdout: "#0000ff  50.0% dark.ppm\n#ff0000  50.0% bright\n" }
    expect read_file_bytes("out.png") == our_png(flat(128))
    expect run_command("dark.ppm bright -o out.gif -m map.ppm")
      == refusal(2, "out.gif: the picture has to end in .jpg, .jpeg, .png or .ppm")
  })
}

test "a shot that can't be used is named, and nothing is written" with scenarios {
  with_shots(() => {
    write_file("notes.txt", "three bedrooms")
    write_file("tall.ppm", their_ppm(gray_picture(3, 4, (_, _) => 9)))
    expect run_command("dark.ppm gone.ppm -o out.ppm -m map.ppm")
      == refusal(2, "gone.ppm: no such file or folder")
    expect run_command("dark.ppm notes.txt -o out.ppm -m map.ppm")
      == refusal(1, "notes.txt: it isn't a JPEG, PNG or binary PPM picture")
    expect run_command("notes.txt gone.ppm -o out.ppm -m map.ppm")
      == refusal(1, "notes.txt: it isn't a JPEG, PNG or binary PPM picture")
    expect run_command("dark.ppm tall.ppm -o out.ppm -m map.ppm")
      == refusal(1, "tall.ppm is 3x4, but dark.ppm is 4x3")
    expect read_file_bytes("out.ppm") is none
  })
}

test "a shot of another size is named, wherever it's given" with scenarios {
  with_shots(() => {
    write_file("tall.ppm", their_ppm(gray_picture(3, 4, (_, _) => 129)))
    why = "tall.ppm is 3x4, but dark.ppm is 4x3"
    expect_refusal("dark.ppm bright.ppm tall.ppm --out room.ppm", 1, why)
  })
}

test "the first shot that can't be used is the one that's named" with scenarios {
  with_shots(() => {
    write_file("notes.txt", "three bedrooms")
    expect_refusal("gone.ppm notes.txt -o out.ppm", 2, "gone.ppm: no such file or folder")
    why = "notes.txt: it isn't a JPEG, PNG or binary PPM picture"
    expect_refusal("dark.ppm notes.txt gone.ppm -o out.ppm", 1, why)
  })
}

test "a shot of over 250,000,000 pixels is refused, even if they're missing" with scenarios {
  with_shots(() => {
    write_file("vast.ppm", "P6\n25001 10000\n255\nABC")
    write_file("largest.ppm", "P6\n25000 10000\n255\nABC")
    expect run_command("vast.ppm vast.ppm --out room.ppm --map map.ppm")
      == refusal(1, "vast.ppm: the picture is too large: 25001x10000 is over 250,000,000 pixels")
    expect run_command("largest.ppm largest.ppm --out room.ppm --map map.ppm")
      == refusal(1, "largest.ppm: the picture is cut short")
    expect read_file_bytes("room.ppm") is none and read_file_bytes("map.ppm") is none
  })
}

test "a PPM may have a comment right after each of its numbers" with scenarios {
  with_shots(() => {
    write_file("noted.ppm", "P6\n2#wide\n1#high\n255#most\nABCDEF")
    write_file("plain.ppm", "P6\n2 1\n255\nABCDEF")
    expect run_command("noted.ppm plain.ppm --out room.ppm --map map.ppm")
      == CommandResult { stdout: "#0000ff  50.0% noted.ppm\n#ff0000  50.0% plain.ppm\n" }
    expect read_file_bytes("room.ppm") == "P6\n# Made by roomblend\n2 1\n255\nABCDEF".bytes
  })
}

test "one shot isn't enough" with scenarios {
  with_shots(() => {
    result = run_command("dark.ppm -o out.ppm -m map.ppm")
    expect result.exit_code == 2 and result.stderr.contains("give at least two shots")
  })
}

fn mixed_in(name: Str) -> CommandResult {
  refusal(1, "{name}: this command wrote it, so it can't be blended with a camera's shots")
}

test "a second run doesn't take the first one's picture or map for a shot" with scenarios {
  with_shots(() => {
    write_room()
    key = "#0000ff  35.0% dark.ppm\n#00ff00  31.3% medium.ppm\n#ff0000  33.8% bright.ppm\n"
    write_file("room.ppm", "")
    expect run_command("{room_shots} --out room.ppm --map map.png") == CommandResult { stdout: key }
    expect run_command("{room_shots} --out room.jpg --map map.png") == CommandResult { stdout: key }

    expect run_command("{room_shots} room.jpg --out again.png") == mixed_in("room.jpg")
    expect run_command("{room_shots} map.png room.ppm --out again.png") == mixed_in("map.png")
    expect read_file_bytes("again.png") is none

    expect run_command("{room_shots} --out room.ppm") == CommandResult { stdout: key }
    expect run_command("room.ppm room.ppm --out copy.png")
      == CommandResult { stdout: "#0000ff  50.0% room.ppm\n#ff0000  50.0% room.ppm\n" }
  })
}

test "any mix of our files and others is refused, and either kind alone is blended" (seed: Int)
    with scenarios {
  var rng = random.new(seed)
  shown = jpeg.decode(original).to_picture()
  ours = [our_png(shown), our_ppm(shown), jpeg_writer.encode(shown, 90)]
  others = [their_png(shown), their_ppm(shown), copy original]
  are_ours = List.filled_by(2 + rng.below(3), _ => rng.below(2) == 0)
  with_shots(() => {
    names = List.filled_by(are_ours.size, at => "shot{at}")
    for at, name in names {
      write_file(name, if are_ours[at] { ours[rng.below(3)] } else { others[rng.below(3)] })
    }

    result = run_command("{names.join(" ")} -o out.png -m map.png")
    if are_ours.find(true) is some(first) and are_ours.has(false) {
      expect result == mixed_in(names[first])
      expect read_file_bytes("out.png") is none and read_file_bytes("map.png") is none
    } else {
      expect result.exit_code == 0
    }
  })
}

test "a fitted picture among the shots is named as ours, and not for its size" with scenarios {
  with_shots(() => {
    expect run_command("dark.ppm bright.ppm -o a.jpg --fit 2x2").exit_code == 0
    expect run_command("a.jpg bright.ppm dark.ppm -o again.png") == mixed_in("a.jpg")
  })
}
