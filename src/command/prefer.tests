// Which shot the command takes a place from when one is preferred.
import file_details
import io
import server/scenarios { CommandResult, run_command, write_file }
import /src/drawn_room { Thing, largest_difference }
import /src/formats/ppm
import /src/main { contents, flat, refusal, room_shots, their_ppm, with_shots, write_room }

const agent = Thing { surface: :coat, left: 4, top: 12, width: 8, height: 40 }

// Expects room.ppm to be within 4 levels of what these shots give with nobody in them.
fn expect_empty_room(shots: Str) {
  write_room()
  expect run_command("{shots} --out empty.ppm").exit_code == 0
  expect largest_difference(ppm.decode(contents("room.ppm")), ppm.decode(contents("empty.ppm")))
    <= 4
}

test "an agent who had left by the preferred shot is left out" with scenarios {
  with_shots(() => {
    write_room([[], [agent], [agent]])
    key = "#0000ff  52.6% dark.ppm\n#00ff00  20.2% medium.ppm\n#ff0000  27.2% bright.ppm\n"
      + "moved: 20x56 at 0,4, taken from dark.ppm\n"
    expect run_command("{room_shots} --out room.jpg --fit 48x48 --prefer dark.ppm")
      == CommandResult { stdout: key + "size: 48x32\n" }
    expect run_command("{room_shots} --out room.ppm --map map.ppm --prefer dark.ppm")
      == CommandResult { stdout: key }

    map = ppm.decode(contents("map.ppm"))
    expect [0, 1, 2].map(color => map.channel(30, color)[8]) == [0, 0, 255]
    expect_empty_room(room_shots)
  })
}

test "the preferred shot may be spelled any way, and the key has it as given" with scenarios {
  spelling = each("dark.ppm", "./dark.ppm", "folder/../dark.ppm", "link.ppm")
  with_shots(() => {
    write_room([[], [], [Thing { ..agent, top: 20, height: 32 }]])
    io.make_folders("folder")
    file_details.make_symlink("dark.ppm", "link.ppm")
    key = "#0000ff  55.2% dark.ppm\n#ff0000  44.8% bright.ppm\n"
      + "moved: 20x48 at 0,12, taken from dark.ppm\n"
    expect run_command("bright.ppm dark.ppm --out room.ppm --prefer {spelling}")
      == CommandResult { stdout: key }
    expect_empty_room("bright.ppm dark.ppm")
  })
}

test "someone who is only in the preferred shot is in the picture" with scenarios {
  with_shots(() => {
    write_room([[], [agent], []])
    key = "#0000ff  34.4% dark.ppm\n#00ff00  38.4% medium.ppm\n#ff0000  27.2% bright.ppm\n"
      + "moved: 20x56 at 0,4, taken from medium.ppm\n"
    expect run_command("--prefer medium.ppm medium.ppm bright.ppm dark.ppm --out room.ppm")
      == CommandResult { stdout: key }

    room = ppm.decode(contents("room.ppm"))
    [red, green, blue] =
      [0, 1, 2].map(color => Int(room.channel(30, color)[8])) else panic("a pixel has three colors")
    expect blue > 2 * max(red, green)
  })
}

test "every place comes from the preferred shot" with scenarios {
  with_shots(() => {
    write_room([[], [agent], [agent, Thing { ..agent, left: 56, top: 8, width: 16 }]])
    key = "#0000ff  64.8% dark.ppm\n#00ff00  14.6% medium.ppm\n#ff0000  20.6% bright.ppm\n"
      + "moved: 32x56 at 48,0, taken from dark.ppm\nmoved: 20x56 at 0,4, taken from dark.ppm\n"
    expect run_command("{room_shots} --out room.ppm --prefer dark.ppm")
      == CommandResult { stdout: key }
    expect_empty_room(room_shots)
  })
}

test "where nothing moved, --prefer changes no picture, map or key" with scenarios {
  with_shots(() => {
    write_room()
    key = "#0000ff  35.0% dark.ppm\n#00ff00  31.3% medium.ppm\n#ff0000  33.8% bright.ppm\n"
    expect run_command("{room_shots} -o usual.ppm -m usual-map.ppm")
      == CommandResult { stdout: key }
    expect run_command("{room_shots} -o room.ppm -m map.ppm --prefer bright.ppm")
      == CommandResult { stdout: key }
    expect contents("room.ppm") == contents("usual.ppm")
    expect contents("map.ppm") == contents("usual-map.ppm")
  })
}

test "a preferred file that isn't a shot is named, and nothing is written" with scenarios {
  name = each("medium.ppm", "copy.ppm", "gone.ppm", "room.ppm", ".")
  with_shots(() => {
    write_file("medium.ppm", their_ppm(flat(120)))
    write_file("copy.ppm", contents("dark.ppm"))
    names = io.list_names(".")
    expect run_command("dark.ppm bright.ppm --out room.ppm --map map.ppm --prefer {name}")
      == refusal(2, "{name}: --prefer needs one of this run's shots")
    expect io.list_names(".") == names
  })
}
