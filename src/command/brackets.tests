// What the command makes of a long bracket, and of someone who is close to the camera.
import server/scenarios { CommandResult, run_command, write_file }
import /src/drawn_room { Exposure, Surface, Thing, draw, painted, shoot, to_8_bits }
import /src/fixtures { picture_of }
import /src/main { expect_refusal, room_shots, their_ppm, with_shots, write_room, write_shot }
import /test/exposures { five_shots }

test "five shots are put in order, and each has its own color in the key" with scenarios {
  with_shots(() => {
    for k, percent in five_shots {
      var colors = Exposure.dark.colors()
      for edit color in colors {
        for edit level in color { level = min((level * percent + 50) / 100, 127) }
      }

      write_file("{k + 1}.ppm", their_ppm(draw(colors, [])))
    }

    key = "#0000ff  34.1% 1.ppm\n#007f80   3.7% 2.ppm\n#00ff00  13.4% 3.ppm\n"
      + "#7f8000  24.3% 4.ppm\n#ff0000  24.4% 5.ppm\n"
    expect run_command("4.ppm 1.ppm 5.ppm 3.ppm 2.ppm --out room.ppm")
      == CommandResult { stdout: key }
  })
}

// Writes the drawn room, with a coat from top to bottom of its bright shot.
fn write_coat(left: Int, width: Int, color: [Int; 3]) {
  write_room()
  coat = Thing { surface: :coat, left, top: 0, width, height: 64 }
  write_shot(:bright, painted(shoot(:bright, []), coat, color))
}

test "the bright shot stays the brightest behind a dark coat" with scenarios {
  with_shots(() => {
    write_coat(left: 64, width: 32, color: [2, 2, 6])
    key = "#0000ff  59.4% dark.ppm\n#00ff00  20.5% medium.ppm\n#ff0000  20.1% bright.ppm\n"
      + "moved: 40x64 at 56,0, taken from dark.ppm\n"
    expect run_command("bright.ppm medium.ppm dark.ppm --out room.ppm")
      == CommandResult { stdout: key }
  })
}

test "shots don't match if a coat covers most of one" with scenarios {
  with_shots(() => {
    write_coat(left: 0, width: 72, color: [25, 45, 80])
    why = "the shots don't match: over half of the room differs between them"
    expect_refusal("{room_shots} --out room.ppm", 1, why)
  })
}

// A larger room, of 192 by 128. A third of its bright shot is a coat, which hides a lamp of 144
// pixels. That's under 1 in 50 of the coat's place.
fn hall_surface(exposure: Exposure, x: Int, y: Int) -> Surface {
  if exposure is :bright and x < 64 { return :coat }
  if 24 <= x < 36 and 24 <= y < 36 { return :cloud }
  if y >= 88 {
    return if x % 8 < 4 { :pale_board } else { :dark_board }
  }

  if 112 <= x < 176 and 8 <= y < 72 {
    return if y % 8 < 4 { :sky } else { :cloud }
  }

  :wall
}

test "a large place isn't taken from a shot with a burnt spot, unless it's preferred"
    with scenarios {
  with_shots(() => {
    for exposure in Exposure.all {
      write_shot(exposure, picture_of(192, 128, (x, y) => {
        to_8_bits(hall_surface(exposure, x, y).colors[Int(exposure)])
      }))
    }

    usual = "#0000ff  55.4% dark.ppm\n#00ff00  22.9% medium.ppm\n#ff0000  21.7% bright.ppm\n"
      + "moved: 72x128 at 0,0, taken from dark.ppm\n"
    expect run_command("{room_shots} --out room.ppm") == CommandResult { stdout: usual }

    preferred = "#0000ff  17.9% dark.ppm\n#00ff00  60.4% medium.ppm\n#ff0000  21.7% bright.ppm\n"
      + "moved: 72x128 at 0,0, taken from medium.ppm\n"
    expect run_command("{room_shots} --out room.ppm --prefer medium.ppm")
      == CommandResult { stdout: preferred }
  })
}
