// The command never replaces a shot, or any other file that it didn't write.
import file_details
import io
import random
import sim
import server/scenarios { CommandResult, read_file_bytes, run_command, write_file }
import /src/formats/made_up_jpeg
import /src/main {
  contents, expect_refusal, flat, original, refusal, their_png, their_ppm, with_shots,
}

test "a shot is never overwritten" with scenarios {
  with_shots(() => {
    expect run_command("dark.ppm bright.ppm -o ./bright.ppm -m map.ppm")
      == refusal(2, "bright.ppm: a shot can't be an output too")
    expect run_command("dark.ppm bright.ppm -o out.ppm -m bright.ppm")
      == refusal(2, "bright.ppm: a shot can't be an output too")
    expect read_file_bytes("bright.ppm") == their_ppm(flat(200))
  })
}

test "nor is one by the map, however its path is spelled" with scenarios {
  with_shots(() => {
    why = "bright.ppm: a shot can't be an output too"
    expect_refusal("dark.ppm bright.ppm --out room.ppm --map ./bright.ppm", 2, why)
  })
}

fn kept(name: Str) -> CommandResult {
  refusal(2, "{name}: it's already there, and isn't a file that this command wrote")
}

test "a file with a JPEG's name is only replaced if it's empty or as we wrote it" with scenarios {
  with_shots(() => {
    write_file("dark.jpg", "")
    expect run_command("dark.ppm bright.ppm --out dark.jpg").exit_code == 0

    // An editor has kept our note, which ends at byte 42, in the second. The third has one of ours
    // as its thumbnail.
    ours = contents("dark.jpg")
    edited = concat([ours[..42], original[2..]])
    holder = concat([original[..2], made_up_jpeg.segment_of(0xe1, ours), original[2..]])
    for other in [copy original, edited, holder, copy ours[..ours.size - 1], their_ppm(flat(55))] {
      write_file("dark.jpg", other)
      expect run_command("--out dark.jpg dark.ppm bright.ppm --map map.png") == kept("dark.jpg")
      expect contents("dark.jpg") == other and read_file_bytes("map.png") is none
    }

    io.make_folders("folder.jpg")
    expect run_command("dark.ppm bright.ppm --out folder.jpg") == kept("folder.jpg")
  })
}

test "someone else's JPEG isn't replaced under another name" with scenarios {
  (is_linked, outputs) = (each(false, true), each("-o old.png -m new.png", "-o new.png -m old.png"))
  with_shots(() => {
    holder = if is_linked { "camera" } else { "old.png" }
    write_file(holder, original)
    if is_linked { file_details.make_symlink("camera", "old.png") }
    expect run_command("dark.ppm bright.ppm {outputs}") == kept("old.png")
    expect contents(holder) == original and read_file_bytes("new.png") is none
  })
}

test "nor is a file that isn't a picture, through a link" with scenarios {
  with_shots(() => {
    write_file("camera.jpg", "a damaged original")
    file_details.make_symlink("camera.jpg", "out.png")
    expect run_command("dark.ppm bright.ppm -o out.png") == kept("out.png")
    expect contents("camera.jpg") == "a damaged original".bytes
  })
}

test "a shot isn't lost if the name after --out is forgotten" with scenarios {
  with_shots(() => {
    for (name, level) in [("dark", "\u{14}"), ("medium", "2"), ("bright", "d")] {
      write_file("{name}.ppm", "P6\n2 1\n127\n{level.repeat(6)}")
    }

    expect run_command("--out bright.ppm dark.ppm medium.ppm") == kept("bright.ppm")
    expect contents("bright.ppm") == "P6\n2 1\n127\ndddddd".bytes
  })
}

test "the map doesn't replace someone else's file" with scenarios {
  with_shots(() => {
    write_file("plan.png", "my floor plan\n")
    expect run_command("dark.ppm bright.ppm --out room.jpg --map plan.png") == kept("plan.png")
    expect contents("plan.png") == "my floor plan\n".bytes and read_file_bytes("room.jpg") is none
  })
}

const original_png: [u8] = embed "../formats/samples/balloon.png"

// Every kind of output, as the options that write it and its name.
const all_outputs: List<(Text, Text)> = [
  ("-o old.jpg -m new.png", "old.jpg"),
  ("-o old.png -m new.png", "old.png"),
  ("-o old.ppm -m new.png", "old.ppm"),
  ("-o old.png -m new.png --fit 2x2", "old.png"),
  ("-o old.ppm -m new.png --brighten 170", "old.ppm"),
  ("-o new.png -m old.png", "old.png"),
  ("-o new.png -m old.ppm", "old.ppm"),
]

test "no output replaces a file that it didn't write, whatever that holds" (
  some_bytes: List<u8>,
  seed: Int,
) with scenarios {
  var rng = random.new(seed)
  others: List<List<u8>> = [
    copy original,
    copy original_png,
    their_png(flat(9)),
    copy "P6\n1 1\n255\nabc".bytes,
    copy "P6\n# roomblend is next\n1 1\n255\nabc".bytes,
    [u8(rng.below(256))],
  ]

  with_shots(() => {
    for whole in others {
      size = if rng.below(2) == 0 { whole.size } else { 1 + rng.below(whole.size) }
      other = concat([whole[..size], some_bytes])
      (outputs, name) = all_outputs[rng.below(all_outputs.size)]
      write_file(name, other)
      if other.starts_with(ppm_note) {
        expect_replaced(outputs, name)
        continue
      }

      expect run_command("dark.ppm bright.ppm {outputs}") == kept(name)
      expect contents(name) == other and read_file_bytes("new.png") is none
    }
  })
}

// A file that starts with this counts as ours, whatever follows and whoever put it there.
const ppm_note = "P6\n# Made by roomblend\n"

fn expect_replaced(outputs: Str, name: Str) {
  before = contents(name)
  expect run_command("dark.ppm bright.ppm {outputs}").exit_code == 0
  expect contents(name) != before
  io.remove("new.png")
}

test "every output replaces a PPM that has nothing left but our note" with scenarios {
  (outputs, name) = each(all_outputs)
  with_shots(() => {
    write_file(name, ppm_note)
    expect_replaced(outputs, name)
  })
}

test "every output replaces an empty file, and one that it wrote" with scenarios {
  (outputs, name) = each(all_outputs)
  with_shots(() => {
    write_file(name, "")
    expect run_command("dark.ppm dark.ppm dark.ppm {outputs}").exit_code == 0
    first = contents(name)
    expect run_command("dark.ppm bright.ppm {outputs}").exit_code == 0
    expect not first.is_empty() and contents(name) != first
  })
}

type Arrival = refused | replaced | after_saving

test "an original that arrives during a run is kept, unless it comes after the last look"
    with scenarios {
  (name, other) = (each("out.png", "map.png"), each(original, original_png))
  with_shots(() => {
    var outcomes = List<Arrival>()
    loop {
      for output in ["out.png", "map.png"] { io.remove("./{output}") }
      (result, arrived) = sim.pause_at_file_operation(
        outcomes.size + 1,
        1m,
        () => run_command("dark.ppm bright.ppm -o out.png -m map.png"),
        _ => write_file(name, other),
      )

      if arrived is none { break }
      if result == kept(name) {
        expect contents(name) == other
        outcomes.push(:refused)
      } else {
        expect result.exit_code == 0
        outcomes.push(if contents(name) == other { :after_saving } else { :replaced })
      }
    }

    // Just the two file operations that end a save come after that look.
    expect outcomes.count(outcome => outcome is :replaced) == 2
    outcomes.dedup()
    expect outcomes == [:refused, :replaced, :after_saving]
  })
}
