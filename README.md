# roomblend

Blends aligned dark, medium and bright shots of a room, so that both the interior and the view through its windows are visible. It also finds what moved between the shots, and writes a map of where each part of the picture came from.

    stet build -o tmp/roomblend
    cd tmp
    python3 ../test/room.py    # draws three sample shots
    ./roomblend dark.ppm medium.ppm bright.ppm --out room.png --map sources.png

It prints the map's key:

    #0000ff  13.5% dark.ppm
    #00ff00  10.2% medium.ppm
    #ff0000  76.4% bright.ppm
    moved: 36x36 at 388,80, taken from dark.ppm
    moved: 36x36 at 348,88, taken from dark.ppm
    moved: 48x32 at 228,328, taken from bright.ppm
    moved: 52x52 at 304,332, taken from bright.ppm
    moved: 52x52 at 384,336, taken from medium.ppm

- **Shots:** two or more of one size, in any order, as JPEG (not progressive or CMYK), PNG or binary PPM.
- **Outputs:** PNG or PPM, going by their names.
- **The map** mixes the shots' colors by their weights, from blue for the darkest to red for the brightest. A moving object has one shot's color, and a white outline.
- **Exit codes:** 1 for a shot that's damaged, unsupported or of another size, 2 for a wrong command line or a file that can't be read, and 3 for an output that can't be written.

Three JPEGs of 24 megapixels took about 1.5 seconds and 840 MB on four cores. If something moved, it takes about 0.3 seconds and 150 MB more.

## Things that moved
Each `moved:` line stands for a *place*: its own pixels, margin included, and not its whole box. A shot *burns a place out* if more than 1 in 50 of those pixels have any color at 250 or above. Each place comes from one shot, by this rule:

1. With three or more shots, where one differs at a place and the rest agree, the place comes from the brightest of the rest that doesn't burn it out. Grain and a few stray patches don't count as differing.
2. All other places share one shot: the brightest that burns out none of them, or else the darkest. That takes in every place when there are two shots, a place that all of the rest burn out, and one where the shots can't tell which of them differs.

So a detected passer-by who is somewhere else in each shot appears once at most. The chosen shot is brightened or darkened to match the room around it, which can add grain. The limits are:

- **Someone who hides the view in the only shot that shows it is kept.**
- **Someone who stood still for most of the shots counts as the room,** and so may be seen twice. Moving only a few pixels may count as standing still.
- What the chosen shot has burnt out or left black can't be brought back. It comes out flat, and gray or off color.
- A part of someone that looks like what's behind it may not be detected. It can leave a trace, or tint what it hid.

## How it works
| Step | In src/ |
|-|-|
| Learn how each shot's levels show in the next, and find the places that don't fit | response, changes |
| Find which shot differs at each place, and choose the shot that the place comes from | odd_shot, sources, motion |
| Paint a re-exposed copy of that shot over the place in the others | reexposure, ghosts |
| Score each pixel for detail and good exposure, and divide a weight of 4,096 among the shots | score, weights |
| Share a moving object's weight among the copies of its shot | fusion |
| Split each shot into layers, with vector code for the blurring and resampling | layers, resample |
| Blend each layer, rebuild the picture, and ease in whatever is beyond black or white | blend, tone |

## What's proved
- The weights are never negative, and add up to 4,096 at every pixel of every layer.
- Given which shot differs at each place and which shots burn it out, the choice follows the rule above. No place comes from a shot that burns it out, unless that's the darkest, and all the places that may show a passer-by come from the same shot. Telling which shot differs, and counting burnt-out pixels, are only tested, as is that each place is given the shot that was chosen.
- At each pixel of a detected moving object, the weights that the map shows are all on the shot that was chosen for it. The blend shares that weight among copies of the shot.
- Once a moving object is painted over, every shot holds the chosen shot's own samples there, passed through a table of levels. Finding the objects and learning the tables are only tested, as is that the blend is given those copies.
- Splitting a color of a picture into layers and rebuilding it returns the original exactly, whenever the two steps finish. That they don't overflow on a picture is tested, and checked at run time.

## What's only tested
- The vector code matches a plain blur, and the blend applies the weights.
- Both the room and the view are visible, a still room has no moving objects, and an object that's left out leaves no ghost in the coarse layers. These tests use drawn rooms, and no real camera's shots.
- A passer-by appears once at most in the finished picture, on the drawn shots in test/ and on generated walks.
- Someone who is left out leaves no smear: in test/busy, each square of 20 by 20 pixels averages within 10 levels of the empty room's. So do those around the sofa in test/back, apart from two with an undetected piece of coat. Generated rooms check the same for other places and colors, and for someone who is kept.
- Pictures are read and written correctly, and damaged ones are refused without a crash.
- A shot is never overwritten, and a crash or a power cut leaves each output whole.
