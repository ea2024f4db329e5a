// The command line. The comments on Options are what `--help` prints.
import cli
import ./brightening { Brightness }
import ./fitting { Bounds }
import ./formats/jpeg_tables { Quality }

// Blends aligned dark, medium and bright shots of a room, so that both the interior and the view
// through its windows are visible.
pub data Options {
  shots: List<cli.File>,  // two or more, in any order
  out: cli.File,          // where to write the picture, as .jpg, .png or .ppm
  map: cli.File?,         // where to write the map of which shot each part came from
  prefer: cli.File?,      // the shot that's the first choice wherever something moved
  fit: Bounds?,           // shrink the picture until it fits this box
  brighten: Brightness?,  // bring a dim picture up toward this level
  quality: Quality?,      // a JPEG's quality, which is otherwise 90
} where shots.size >= 2, "give at least two shots"

pub Options is cli.Cli {
  shots as "SHOT",
  out as "-o --out FILE",
  map as "-m --map FILE",
  prefer as "--prefer SHOT",
  fit as "--fit WxH",
  brighten as "--brighten N",
  quality as "--quality Q"
}
