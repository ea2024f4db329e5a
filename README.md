# roomblend

Blends aligned dark, medium and bright shots of a room, so that both the interior and the view through its windows are visible. It also finds what moved between the shots, and writes a map of where each part of the picture came from.

    stet build -o tmp/roomblend
    cd tmp
    python3 ../test/room.py    # draws three sample shots
    ./roomblend dark.ppm medium.ppm bright.ppm --out room.png --map sources.png

It prints the map's key:

    #0000ff  13.5% dark.ppm
    #00ff00  10.2% medium.ppm
    #ff0000  76.4% bright.ppm
    moved: 36x36 at 388,80, taken from dark.ppm
    moved: 48x32 at 228,328, taken from bright.ppm
    moved: 52x52 at 304,332, taken from bright.ppm
    moved: 52x52 at 384,336, taken from medium.ppm

- **Shots:** two or more of one size, in any order, as JPEG (not progressive or CMYK), PNG or binary PPM. A shot may have up to 250,000,000 pixels, going by the size that its file states.
- **An earlier picture or map isn't a shot.** If this command wrote some of the shots but not all, it names the first that it wrote, and writes nothing.
- **Outputs:** PNG or PPM, going by their names. The picture can also be a JPEG.
- **Your originals are safe.** The picture or the map only replaces a file that's empty, or that this command wrote. A note at the start of each file tells, so a PNG or PPM from a version that wrote none is kept. A JPEG's note has a checksum, so it's also kept once anything has changed it. The last look is just before the new file takes its place, so only a file that arrives in that instant could be lost.
- **The map** is optional, and its key is printed either way. It mixes the shots' colors by their weights, from blue for the darkest to red for the brightest. A moving object has one shot's color, and a white outline.
- **Exit codes:** 1 for a shot that's damaged, unsupported, too large, of another size or an earlier output, and for shots that don't match, 2 for a wrong command line, a file that can't be read or an output that's refused, and 3 for an output that can't be written.

Three to five JPEGs of 24 megapixels take 0.1 to 0.2 seconds and 240 to 320 MB, on four cores with AVX-512. Without AVX-512 they take about 60% longer, and shots that have to be turned upright take about twice the time and memory. To time a house of ten rooms:

    cc -O2 bench/house.c -o tmp/house -ljpeg -lm && tmp/house tmp
    bench/house.sh tmp/roomblend tmp

## The view's colors
Walls of any color leave the view its own hue. The *view* is whatever the bright shot burns out, so it takes in lamps and sunlit patches too. The bright shot is the brightest of up to four, and the one three quarters of the way up in a longer bracket. There a pixel's color comes from that pixel of the shots alone, and the layers only say how bright it is. That fades in as the bright shot's level goes from 218 to 250.

The color starts as the darkest shot's. Each brighter shot has less grain, so it takes over in turn: wholly at level 176, and less and less up to 240, or 250 for the bright shot. So a view that's smooth in the shots is smooth in the picture, even where they burn out. A *speck* is two neighboring pixels that are over 20 levels apart in some color of the picture, but within 6 in every color of every shot. An ordinary still room of 1500 by 1000 has under 100. The limits are:

- The layers can leave specks along a sharp edge, such as a window's bar. With grain of 3 levels, that can come to just over 100.
- Shots that are five or more stops apart bring out the darker one's grain as specks, and can leave a wall pale where the bright one just burns it out. A place from a much darker shot can have thousands.
- The walls still have a say in how bright the view is.
- Something outside that's too dark for the bright shot to burn out counts as the room, and can take a tint from the walls.

## A picture that's ready to list
    roomblend shots/*.jpg --out room.jpg --fit 2048x2048 --brighten 170

The blend is fitted, then brightened, then saved. Both steps work for every format, and round halves up. The map and its key stay in the shots' own pixels.

- **`--fit WxH`** shrinks the picture in proportion until it just fits that box, whose sides are from 1 to 1,000,000. It never enlarges or crops. Each new pixel is the average of the area that it covers. After the key, it prints `size: 2048x1365`, even if nothing shrank.
- **`--brighten N`**, from 1 to 200, brings rooms to one brightness, and prints `level: 114 to 170`. A pixel's level is its highest color, and the picture's is the lower median of those. The goal is the least of N, three times the picture's level, and halfway from there to 249, rounded down. A picture that's below its goal has its lower levels spread evenly from 0 to the goal, and those up to 249 from the goal to 249. Higher ones stay, and a pixel's colors keep their proportions.
- **A name that ends in `.jpg` or `.jpeg`** gets a baseline JPEG, with a color for every pixel. `--quality Q` is from 1 to 100, and is 90 by default. It's refused with another format, and so is a JPEG with a side over 65,500.

That example takes no longer than a run that writes two PNGs.

## Things that moved
Each `moved:` line stands for a *place*: its own pixels, margin included, and not its whole box. A shot *burns a place out* if more than 1 in 50 of those pixels have any color at 250 or above. Each place comes from one shot. Unless you prefer one, that goes by this rule:

1. With three or more shots, where one differs at a place and the rest agree, the place comes from the brightest of the rest that doesn't burn it out. Grain and a few stray patches don't count as differing.
2. All other places share one shot: the brightest that burns out none of them, or else the darkest. That takes in every place when there are two shots, a place that all of the rest burn out, and one where the shots can't tell which of them differs.

A part that differs only faintly belongs to the place that it adjoins. By itself, a thing has to differ in some color by more than 8 levels in each of two neighboring shots. A faint part needs just over 2 in each. With twice the level in one shot as in the other, that comes to 3 or 4 levels of the darker, or 7 of the brighter, beyond any grain.

Some cameras fade bright colors. Where a still thing has one color near white in a shot, at 224 or above, its other colors there may have faded toward white. That isn't movement, and doesn't make the shot differ. A color that's far darker than the other shots allow still counts, and so does something near white where they show that no color should be.

A detected passer-by who is somewhere else in each shot appears once at most. The chosen shot is brightened or darkened to match the room around it in color, brightness and contrast, which can add grain. The limits are:

- **Someone who hides the view in the only shot that shows it is kept.**
- **Someone who stood still for most of the shots counts as the room,** and so may be seen twice. Moving only a few pixels may count as standing still. `--prefer` can leave them out.
- What the chosen shot has burnt out or left black can't be brought back. It comes out flat, and gray or off color.
- A part of someone that's fainter than that, or a faint thing by itself, may not be detected. It can leave a trace, or tint what it hid, and someone who is kept can come out with parts missing.
- The shots can't tell fading from someone who differs only as fading would, so such a part of them may be missed. Against the view in the darkest shot, it then stays in the picture, in its own color. If under 4 pixels of them reach past the view, those can stay too, against the wall.
- The chosen shot doesn't fade as it's brightened, so a place can be a little more colorful than faded things around it. That isn't a smear.

## Someone close to the camera
A plain coat over up to a third of the medium or the bright shot is left out, if the other shots agree. In the owner's room, each square of 20 by 20 pixels is then within 10 levels of the empty room's. In a place that's over a twelfth of the frame, 1 pixel in 50 could be a whole lamp. So if one shot differs there, and it isn't the darkest, a burnt spot is enough to burn the place out: over 100 pixels, and over 1 in 15,000 of the frame's. The darkest shot then never counts as burning it out. A preferred shot is judged as usual. The limits are:

- **If over half of the frame clearly differs, three or more shots are refused.** The command says that they don't match, exits with 1 and writes nothing. Its own pictures aren't refused for that. A coat between a third and a half is usually left out.
- A coat that's partly like what's behind it isn't refused, and can leave a trace or put that part of the room off color. Near white against the view is the worst, and then the ceiling's own gray.
- A large place usually comes from the darkest shot, and has its grain. With a camera that fades bright colors, the wall beside a window in it can be some 20 levels from the empty room's.

## Choosing the shot for what moved
    roomblend shots/*.jpg --out room.jpg --prefer shots/dark.jpg

**`--prefer SHOT`** makes that shot the first choice for every place, even if it's darker than the usual one, or is the shot that differs. So an agent who had left by then is gone, and someone who is only in that shot is kept. The same places are listed in the same order, and each is matched to the room as usual. The shot gets no extra say in the still parts.

SHOT has to be one of the run's shots, by any path or link, and not a copy. Otherwise the command names it, exits with 2 and writes nothing.

A place keeps its usual shot in two cases, with no warning but its `moved:` line and the map:

1. **The preferred shot burns it out,** and isn't the darkest.
2. **A passer-by could be seen twice.** That's when some place of the first kind may show a passer-by, and the preferred shot may show one here. A shot may show one unless it's among the rest that agree. For a place of the first kind, so may the darkest, if it differs by more than a few stray patches where all the others are near white and agree.

Neither happens if you prefer the darkest shot. The limits above still apply. So someone who is kept from the preferred shot can have parts missing, or be seen again where another shot has them undetected, as can happen against the view in the darkest.

## Other limits
- **Light that changes between shots** counts as movement. A lamp that's on in just one can make large places, whose edges may show as stains on the wall.
- **A very small window,** under about 1% of the frame, can come out mostly burnt out.
- **Heavy grain or widely spaced shots can make false places** in a still room, and `--prefer` then changes the picture there.
- **A shot of another room** that has the right size is only refused among three or more, and if over half of the frame clearly differs. Otherwise it can put the whole picture off color.
- **Giving each shot twice** can keep a passer-by, since two shots then differ.
- **A file that isn't a picture** is read whole before it's refused, however large it is.

## How it works
| Step | In src/ |
|-|-|
| Decode each JPEG from 64 places at once, and keep its samples as the file had them | formats/, shot |
| Learn how each shot's levels show in the next, and find the places that don't fit | study, tally, response, patches, changes |
| Look at those again, allowing for colors that faded toward white | comparison |
| If much has changed, look afresh, from a guess that a large coat can't bend | study, response |
| Follow each place into the faint parts that adjoin it | faint_parts |
| Find which shot differs at each place, and choose the shot that the place comes from | odd_shot, sources, motion |
| Hand out bands of rows to the cores, which take the next four steps a tile at a time | fusion, bands |
| Paint a re-exposed copy of the chosen shot over the place in the others | reexposure, ghosts |
| Score each pixel for detail and good exposure, and divide a weight of 4,096 among the shots | score, weights |
| Draw the map, in which the copies of a shot count as that shot | source_map |
| Split each shot into layers and blend them, with vector code for the blurring and resampling | blend, layers, resample |
| Rebuild the picture, and ease in whatever is beyond black or white | layers, sheet, tone |
| Give the view its own colors back | view_colors |
| Fit and brighten the picture, if that was asked for | finishing, fitting, brightening |
| Compress and write both files, as their rows are made unless the picture is fitted, brightened or a JPEG | formats/, saving, originals |

src/plain/ has a plain version of the search for what moved, of the blend and of the JPEG reader. It isn't part of the command, and the tests expect the two to give exactly the same answers. pyramid.stet says what a picture's layers are, and src/proofs/ has the longer proofs. Neither runs.

## What's proved
These are about the command's own code. Except where overflow is named, they cover the runs that finish: indexes, sizes and other arithmetic are checked at run time.

The blend works on *covered shots*. Those are the shots with each place painted over, from the shot that was chosen for it.

**The weights**
- They're never negative, and add up to 4,096 at every pixel of every layer. That they follow the scores is only tested, as is the division in floats that finds them.
- Each sample of each blended layer is an average of the covered shots' own samples of that layer, by weights that add up to 4,096. That holds for any size of picture, tile and band. It would allow any value between the shots' own: that the weights are those of that very pixel is only tested.

**One source for a moving object**

These rules start from what the command found in the shots, and finding it is only tested: which shot is the darkest, where the places are, which shot differs at each, which burn it out, and which may show a passer-by. So it isn't proved that someone is left out of the picture, or is seen only once.

- Without `--prefer`, each place's shot is chosen by the two rules under "Things that moved".
- With it, each place comes from the preferred shot, except in the two cases under "Choosing the shot for what moved". There it comes from its usual shot. Telling which shot `--prefer` names is only tested.
- Either way, no place comes from a shot that burns it out, unless that's the darkest.
- Either way, a place comes from one of the shots that agree there, or else from one shot that all the remaining places share.
- Every pixel of a place has the shot that was chosen for it. No pixel is in two places, and no other pixel has a chosen shot.
- In a place, each covered shot holds only the chosen shot's pixels, passed through a table of levels. Everywhere else it's as it was. The tables are learned from all the shots, and that they give a place the room's colors is only tested.
- The map is drawn from weights that are all on the chosen shot in a place, and are the blend's everywhere else. Turning those into colors, and printing the key, are only tested.

**Splitting and rebuilding**
- If the covered shots are all one picture, the blend is exactly that picture's layers, and rebuilding those returns it exactly. Easing the result into black and white, recoloring the view and writing it, are only tested.
- Halving a shot's rows, splitting off their details and mixing those never overflow, on any picture. Nor does rebuilding, however the layers were blended.

**The view**
- Giving the view its own colors never raises a pixel's highest color, so nothing newly burns out. That the colors are right, and smooth, is only tested.

**Fitting and brightening**
- A fitted picture fits its box and is never enlarged. If it had to shrink, one side just fits, and the other is rounded in proportion and at least 1. Its pixels are only tested.
- Brightening never washes out the view: no pixel gets darker, none newly reaches 250, and two pixels' levels stay in order and at least half as far apart, rounded down. That's before a JPEG's losses, which can take a few more pixels to 250.
- Given the picture's level, each color of each brightened pixel is just what the rule above says. Finding that level, the level that's printed for afterward, and handing the picture from one step to the next and to its file are only tested.

**The files**
- Only the step that saves the two outputs writes files. It doesn't start until all of the shots have been read, and the system has said that neither output is one of them.
- Nor does it start until both outputs have passed the check for someone else's file. That the check tells those apart, and that it's made again at the end, are only tested.

**Where the proof of the blend stops.** Cutting a band, blending it and gathering it are each proved, and so is a plain loop of those steps. The command takes the same steps on several cores, which a proof can't follow, and a test checks that the layers are the same. Handing the study to that step, its layers to the rebuild, and the rebuilt rows to the file are only tested too.

The plain blend has its own proofs of the total, of the one source, and of the exact rebuild, which never overflows on a picture.

## What's only tested
- The command's picture, map and key are the plain version's, on generated shots in tiles of several sizes, and on part of test/busy. test/full_size.stet checks that of the built program, on five shots of 6000 by 4000, and that copies of a harsh shot of that size come back exactly.
- The order of the shots, the places, their sources and the tables are those of a plain search that's given only the pictures, with cells of 4 to 16 pixels and at full size. The two share the code that fits curves, which is compared with a plain search of its own, and that makes limits and tables from them and leaves faded colors out, which is tested on examples.
- Both the room and the view are visible, a still room has no moving objects, and an object that's left out leaves no ghost in the coarse layers. These tests use drawn rooms, gray and in color, with two to five shots, and no real camera's shots.
- The view is within 10 degrees of the dark shot's hue, in test/red and in generated rooms with walls of any color. Outside the window and the sunlit patch, recoloring moves no square of 20 by 20 pixels in test/empty by more than 10 levels.
- test/sky and test/lawn have under 100 specks, whichever color is brightest, and small generated rooms have under 20. In five of the rooms in test/, the view's average color and the count of burnt pixels are held to fixed bounds.
- Fading isn't taken for movement, in test/fade and test/soft, and in generated rooms with made-up cameras. The walker in test/fade is left out, within 10 levels in each square of 20 by 20 pixels.
- A passer-by appears once at most in the finished picture, on the drawn shots in test/ and on generated walks. Those walks let off the undetected pixels that the darkest shot's walker has in front of the view, but none against a wall or the floor. With a preferred shot, they let off all of that walker if any part is undetected. About 1 walk in 6,000 would fail, and src/passers_by.tests lists five.
- With `--prefer`, the same places are found, the map only changes in them and one pixel around, and a still room's picture, map and key don't change. Someone who stood still in all the other shots leaves no smear, in drawn rooms.
- Someone who is left out leaves no smear: in test/busy, each square of 20 by 20 pixels averages within 10 levels of the empty room's. So do those around the sofa in test/back, and all of test/agent with `--prefer`. Generated rooms check the same for other places and colors, for faint parts, and for someone who is kept.
- With the coats in test/coats, and 48 others over up to a third of a shot, each square of 20 by 20 pixels is within 10 levels of the empty room's. One over two thirds is refused.
- Pictures are read and written correctly. One that's cut short, breaks its format or has data left over is refused without a crash. JPEG and PPM have no checksum, so a changed byte often goes unnoticed.
- Fitted and brightened pictures are those of plain versions, on generated pictures. test/listing.py tries the built program at 24 megapixels.
- A JPEG reads back close to its picture, in both of our readers, and has the tables that other programs write. With `--brighten 170`, test/busy takes under 250 KB and averages within 2 levels of its PNG. That libjpeg and Go's library open it was only tried by hand.
- Someone else's file, or a JPEG of ours with a byte changed, added or removed, isn't replaced, even through a link or if it arrives during the run.
- A mix of this command's files and other shots is refused, in any formats.
- A shot that's too large is refused from its header, before the rest of its file is read.
- A blend's memory goes by its pixels, whatever their shape and however many places moved.
- A link to a shot is known to be that shot, two names for one output are refused, and a crash or a power cut leaves each output whole.
