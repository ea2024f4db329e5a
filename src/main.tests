// Runs the real main on a simulated machine. The tests of each subject are in command/, and share
// these helpers.
import io
import server/scenarios { CommandResult, read_file_bytes, run_command, write_file }
import ./drawn_room { Exposure, Thing, shoot }
import ./fixtures { gray_picture, picture_of }
import ./in_memory
import ./picture { Picture }

pub fn our_png(shown: Picture) -> List<u8> { in_memory.encode(shown, :png) }
pub fn our_ppm(shown: Picture) -> List<u8> { in_memory.encode(shown, :ppm) }

// These two lack our note, as the files of earlier versions and of other programs do.
pub fn their_ppm(shot: Picture) -> List<u8> { our_ppm(shot).replace("# Made by roomblend\n", "") }

pub fn their_png(shot: Picture) -> List<u8> {
  // A chunk is 4 bytes of size, 4 of name, its contents and a checksum of 4 bytes.
  ours = our_png(shot)
  note = (ours.find_bytes("tEXt") else panic("our PNG has a note")) - 4
  size = Int(ours.be32(note) else panic("a chunk has a size"))
  concat([ours[..note], ours[note + 12 + size..]])
}

pub fn flat(level: Int) -> Picture { gray_picture(4, 3, (_, _) => level) }

// Runs a test's commands on a machine that has two shots, which are equally far from middle gray.
pub fn with_shots(scene: fn()) {
  scenarios.run(main, autostart: false, () => {
    write_file("dark.ppm", their_ppm(flat(55)))
    write_file("bright.ppm", their_ppm(flat(200)))
    scene()
  })
}

pub fn contents(name: Str) -> List<u8> { read_file_bytes(name) else panic("{name} is missing") }

pub fn refusal(exit_code: Int, message: Str) -> CommandResult {
  CommandResult { exit_code, stderr: "roomblend: {message}\n" }
}

// Expects a command to be refused, and to write or change no file.
pub fn expect_refusal(command: Str, exit_code: Int, message: Str) {
  before = all_files()
  expect run_command(command) == refusal(exit_code, message)
  expect all_files() == before
}

fn all_files() -> List<(Text, List<u8>?)> {
  io.list_names(".").map(name => (name, read_file_bytes(name)))
}

// Writes the drawn room's shots, with these people in each from dark to bright.
pub fn write_room(by_shot: [List<Thing>] = [[], [], []]) {
  for k, exposure in Exposure.all { write_shot(exposure, shoot(exposure, by_shot[k])) }
}

pub const room_shots = "dark.ppm medium.ppm bright.ppm"

pub fn write_shot(exposure: Exposure, shot: Picture) {
  write_file("{exposure.name}.ppm", their_ppm(shot))
}

// A JPEG that another program wrote.
pub const original: [u8] = embed "formats/samples/balloon.jpg"

test "it writes the blend and its map, and prints the map's key" with scenarios {
  with_shots(() => {
    expect run_command("bright.ppm dark.ppm -o out.ppm -m map.ppm")
      == CommandResult { stdout: "#0000ff  50.0% dark.ppm\n#ff0000  50.0% bright.ppm\n" }
    expect read_file_bytes("map.ppm") == our_ppm(picture_of(4, 3, (_, _) => [128, 0, 128]))
    expect read_file_bytes("out.ppm") == our_ppm(flat(128))
  })
}

test "without a map, it writes just the blend, and still prints the key" with scenarios {
  with_shots(() => {
    names = io.list_names(".")
    expect run_command("bright.ppm dark.ppm -o out.ppm")
      == CommandResult { stdout: "#0000ff  50.0% dark.ppm\n#ff0000  50.0% bright.ppm\n" }
    expect read_file_bytes("out.ppm") == our_ppm(flat(128))
    expect io.list_names(".") == names + ["out.ppm"]
  })
}
