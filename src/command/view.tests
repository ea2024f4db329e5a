// The command keeps a smooth view smooth, even where the dark shot nearly burns it out.
import server/scenarios { CommandResult, run_command, write_file }
import /src/drawn_room { Exposure, Surface, Thing, count_specks, draw, painted, shoot }
import /src/formats/ppm
import /src/main { contents, room_shots, with_shots, write_shot }

// Gives the drawn room a view that's a level short of burning out in the dark shot, in every other
// stripe. The other shots have it white.
fn write_bright_view(stripes: [[Int; 3]; 2], walls: [[Int; 3]; 3]) {
  for k, exposure in Exposure.all {
    var colors = exposure.colors()
    colors[Int(Surface.wall)] = walls[k]
    for at, surface in [Surface.cloud, :sky] {
      colors[Int(surface)] = if exposure is :dark { stripes[at] } else { [127; 3] }
    }

    write_shot(exposure, draw(colors, []))
  }
}

const bright_sky: [[Int; 3]; 2] = [[76, 102, 126], [76, 102, 127]]

fn expect_smooth(shots: Str, key: Str) {
  expect run_command("{shots} --out room.ppm") == CommandResult { stdout: key }
  pictures = shots.words().map(name => ppm.decode(contents(name)))
  expect count_specks(ppm.decode(contents("room.ppm")), pictures) < 20
}

test "a sky that the dark shot just burns out is smooth" with scenarios {
  with_shots(() => {
    write_bright_view(bright_sky, Surface.wall.colors)
    key = "#0000ff  23.9% dark.ppm\n#00ff00  36.8% medium.ppm\n#ff0000  39.3% bright.ppm\n"
    expect run_command("{room_shots} --out room.png --fit 48x48")
      == CommandResult { stdout: key + "size: 48x32\n" }
    expect_smooth(room_shots, key)
    expect_smooth("dark.ppm bright.ppm", "#0000ff  33.9% dark.ppm\n#ff0000  66.1% bright.ppm\n")
  })
}

test "so is a lawn, between red walls" with scenarios {
  with_shots(() => {
    write_bright_view([[104, 126, 66], [104, 127, 66]], [[24, 6, 6], [52, 13, 13], [102, 26, 26]])
    expect_smooth(
      room_shots,
      "#0000ff  22.6% dark.ppm\n#00ff00  14.7% medium.ppm\n#ff0000  62.7% bright.ppm\n",
    )
  })
}

test "so is a sunlit floor" with scenarios {
  with_shots(() => {
    for exposure in Exposure.all {
      var shot = shoot(exposure, [])
      for top in 48..64 by 4 {
        stripe = Thing { surface: :pale_board, left: 32, top, width: 48, height: 4 }
        color = if exposure is :dark { [127 - top / 4 % 2, 104, 68] } else { [127; 3] }
        shot = painted(shot, stripe, color)
      }

      write_shot(exposure, shot)
    }

    expect_smooth(
      room_shots,
      "#0000ff  43.3% dark.ppm\n#00ff00  32.4% medium.ppm\n#ff0000  24.2% bright.ppm\n",
    )
  })
}

test "copies of a shot with such a sky give just its pixels" with scenarios {
  with_shots(() => {
    write_bright_view(bright_sky, Surface.wall.colors)
    for name in ["a.ppm", "b.ppm"] { write_file(name, contents("dark.ppm")) }
    expect run_command("a.ppm b.ppm --out room.ppm")
      == CommandResult { stdout: "#0000ff  50.0% a.ppm\n#ff0000  50.0% b.ppm\n" }
    expect ppm.decode(contents("room.ppm")) == ppm.decode(contents("a.ppm"))
  })
}
