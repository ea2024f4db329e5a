# roomblend

A photo for a property listing tends to show either a dark room or blank white windows. roomblend blends aligned dark, medium and bright shots of a room into one picture that shows both the room and the view. It also finds people and things that moved between the shots, and leaves them out where it can.

## Making a picture that's ready to list
Run these examples from the project's top folder. First build the command:

    stet build -o tmp/roomblend

Then give it a room's shots. These three have someone walking through them.

```console
$ tmp/roomblend test/busy/*.jpg --out tmp/room.jpg --fit 1200x1200 --brighten 170
#0000ff  15.3% test/busy/dark.jpg
#00ff00  41.7% test/busy/medium.jpg
#ff0000  43.0% test/busy/bright.jpg
moved: 148x392 at 376,392, taken from test/busy/bright.jpg
moved: 140x456 at 680,392, taken from test/busy/dark.jpg
moved: 148x452 at 976,396, taken from test/busy/dark.jpg
size: 1200x800
level: 114 to 170
```

That blends the shots, shrinks the blend, brightens it and saves it as tmp/room.jpg, in that order. It always prints a *key*, with each shot's share of the picture and a `moved:` line for each *place* where something moved. The key is in the shots' own pixels. The last two lines come from `--fit` and `--brighten`.

## Using the command
Give two or more shots of one size, in any order. Each may be a JPEG that isn't progressive or CMYK, a PNG or a binary PPM, and its file may state up to 250,000,000 pixels. An earlier picture or map isn't a shot. So if this command wrote some of the shots but not all, it names the first that it wrote, and writes nothing.

- **`--out FILE`** saves the picture as a PNG, a PPM or a JPEG, going by its name. A name that ends in `.jpg` or `.jpeg` gets a baseline JPEG with a color for every pixel, which is refused if a side is over 65,500.
- **`--quality Q`** sets a JPEG's quality, from 1 to 100, and is refused with another format. It's 90 by default.
- **`--fit WxH`** shrinks the picture in proportion until it just fits that box, whose sides are from 1 to 1,000,000. It never enlarges or crops, and it prints the size even if nothing shrank. Each new pixel is the average of the area that it covers.
- **`--brighten N`**, from 1 to 200, brings rooms to one brightness. A pixel's *level* is its highest color, and the picture's is the lower median of those. The goal is the least of N, three times the picture's level, and halfway from there to 249, rounded down. A picture that's below its goal has its lower levels spread evenly from 0 to the goal, and those up to 249 from the goal to 249. Higher ones stay, and a pixel's colors keep their proportions. This and `--fit` work for every format, and round halves up.
- **`--map FILE`** saves a map of where the picture came from, as a PNG or a PPM of the shots' size. It mixes the key's colors by the shots' weights, from blue for the darkest to red for the brightest. A place has one shot's color, and a white outline.
- **`--prefer SHOT`** picks the shot for what moved, as "Preferring a shot" explains.

Your originals are safe, because an output only replaces a file that's empty or that this command wrote. A note at the start of each file tells which those are, so a PNG or PPM from a version that wrote none is kept. A JPEG's note has a checksum, so it's also kept once any byte has changed. The command looks again just before the new file takes its place, so only a file that arrives in that instant could be lost.

| Exit code | What it means |
|-|-|
| 1 | A shot is damaged, unsupported, too large, of another size or an earlier output, or the shots don't match. |
| 2 | The command line is wrong, a file can't be read, or an output is refused. |
| 3 | An output can't be written. |

## The view
The *view* is whatever the bright shot burns out, so it takes in lamps and sunlit patches too. The bright shot is the brightest of up to four, or the one three quarters of the way up a longer bracket. In the view, the blend only says how bright a pixel is. Its color comes from that pixel of the shots, so the walls can't tint it. That fades in as the bright shot's level goes from 218 to 250.

The color starts as the darkest shot's. Each brighter shot has less grain, so it takes over in turn: wholly at level 176, and less and less up to 240, or 250 for the bright shot. That keeps a smooth view smooth, so an ordinary still room of 1500 by 1000 has under 100 specks. A *speck* is two neighboring pixels that are over 20 levels apart in some color of the picture, but within 6 in every color of every shot.

## Things that moved
A place is the pixels where something moved, with a margin, and its `moved:` line gives the box around them. By itself, a thing is detected if it differs in some color by more than 8 levels in each of two neighboring shots. A faint part that adjoins a place joins it, and needs just over 2 in each. If one shot has twice the level of the other, that comes to 3 or 4 levels of the darker, or 7 of the brighter, beyond any grain.

Some cameras fade bright colors. Where a still thing has one color near white in a shot, at 224 or above, its other colors there may have faded toward white. That doesn't count as differing. A color that's far darker than the other shots allow does count, and so does something near white where they show that no color should be.

Each place comes from one shot, so a detected passer-by who is somewhere else in each shot appears once at most. That shot is re-exposed to match the room around it in color, brightness and contrast. A shot *burns a place out* if more than 1 in 50 of the place's pixels have a color at 250 or above. These rules give each place its *usual shot*:

1. With three or more shots, if one differs at a place and the rest agree, the place comes from the brightest of the rest that doesn't burn it out. Grain and a few stray patches don't count as differing.
2. That rule is stricter in a *large place*, which is over a twelfth of the frame, unless it's the darkest shot that differs. There 1 pixel in 50 could be a whole lamp, so a shot is also passed over for a *burnt spot*, which is over 100 pixels and over 1 in 15,000 of the frame's. The darkest shot is never passed over there.
3. All other places share one shot, which is the brightest that burns out none of them, or else the darkest. That takes in every place when there are two shots, a place that all of the rest burn out, and one where the shots can't tell which of them differs.

So someone close to the camera is left out if the other shots agree, and their plain coat covers up to a third of the medium or the bright shot. Up to a half, they usually are. If over half of the frame clearly differs among three or more shots, the command says that they don't match, and writes nothing. Its own pictures aren't refused for that.

### Preferring a shot
In these shots, an agent stood still for two and had left by the dark one. Preferring that one leaves them out.

```console
$ tmp/roomblend test/empty/dark.jpg test/agent/*.jpg --out tmp/alone.jpg --map tmp/map.png --prefer test/empty/dark.jpg
#0000ff  14.7% test/empty/dark.jpg
#00ff00  43.6% test/agent/medium.jpg
#ff0000  41.7% test/agent/bright.jpg
moved: 140x456 at 528,392, taken from test/empty/dark.jpg
```

The preferred shot is the first choice for every place, even if it's darker than the usual one or is the shot that differs. So someone who is only in that shot is kept. The same places are listed in the same order, and the shot gets no extra say in the still parts. It has to be one of the run's shots, by any path or link, and not a copy. Otherwise the command names it, exits with 2 and writes nothing.

A place keeps its usual shot in two cases, and neither arises if you prefer the darkest. Only the `moved:` line and the map show it.

1. The preferred shot burns the place out. A burnt spot isn't enough.
2. A passer-by could be seen twice, because a place of the first kind may show one, and the preferred shot may show one here. A shot may show one unless it's among the rest that agree. In a place of the first kind, so may the darkest, if it differs by more than a few stray patches where all the others are near white and agree.

## Limits
**Who is left out**
- Someone who hides the view in the only shot that shows it is kept.
- Someone who stood still for most of the shots counts as the room, and so may be seen twice, unless `--prefer` leaves them out. Moving only a few pixels may count as standing still.
- Giving each shot twice can keep a passer-by, since two shots then differ.
- A part of someone that's too faint, or a faint thing by itself, may not be detected. It can leave a trace or tint what it hid. Someone who is kept, even from a preferred shot, can have parts missing, or be seen again where another shot has them undetected.
- The shots can't tell fading from a part of someone that differs only as fading would. Against the view in the darkest shot, such a part stays in the picture, in its own color. If under 4 pixels of it reach past the view, those can stay too, against the wall.
- A close coat that's partly like what's behind it isn't refused, and can leave a trace or put that part of the room off color. Near white against the view is the worst, and then the ceiling's own gray.

**How a place looks**
- Re-exposing a shot can add grain. A large place usually comes from the darkest shot, and has its grain.
- What the chosen shot has burnt out or left black comes out flat, and gray or off color.
- The chosen shot doesn't fade as it's brightened, so a place can be a little more colorful than faded things around it, and that isn't a smear. In a large place, the wall beside a window can then be some 20 levels from the empty room's.
- Light that changes between shots counts as movement. A lamp that's on in just one can make large places, whose edges may show as stains on the wall.
- Heavy grain or widely spaced shots can make false places in a still room, and `--prefer` then changes the picture there.

**The view**
- A very small window, under about 1% of the frame, can come out mostly burnt out.
- The walls still have a say in how bright the view is. They can also tint something outside that's too dark for the bright shot to burn out.
- The blend can leave specks along a sharp edge, such as a window's bar. With grain of 3 levels, that can come to just over 100.
- Shots that are five or more stops apart keep their color, so the darker one's grain shows as specks. They can also leave a wall pale where the bright one just burns it out. A place from a much darker shot can have thousands of specks.

**The wrong file**
- A shot of another room that has the right size is only refused if the shots don't match, as above. Otherwise it can put the whole picture off color.
- JPEG and PPM have no checksum, so a changed byte often goes unnoticed.
- A file that isn't a picture is read whole before it's refused, however large it is.

## Speed
Three to five JPEGs of 24 megapixels take 0.1 to 0.2 seconds and 240 to 320 MB, on four cores with AVX-512. A JPEG that's fitted to 2048 pixels and brightened takes about as long as two PNGs. Without AVX-512 a run takes about 60% longer, and shots that have to be turned upright take about twice the time and memory. These commands time a house of ten rooms:

    cc -O2 bench/house.c -o tmp/house -ljpeg -lm && tmp/house tmp
    bench/house.sh tmp/roomblend tmp

## How it works
| Step | In src/ |
|-|-|
| Read the command line, and check the outputs | main, options, outputs, originals |
| Read the shots, decoding each JPEG from 64 points at once | shot_files, formats/, shot |
| Order the shots, learn how each one's levels show in the next, and find what doesn't fit | study, first_look, tally, response, patches, changes |
| Find the places, allowing for fading, large coats and faint parts | search, comparison, faint_parts |
| Find which shot differs at each place, and choose the one that it comes from | odd_shot, sources, motion |
| Hand out bands of rows to the cores, which take the next four steps a tile at a time | fusion, bands |
| Paint a re-exposed copy of the chosen shot over the place in the others | reexposure, ghosts |
| Score each pixel for detail and good exposure, and divide a weight of 4,096 among the shots | score, weights |
| Draw the map, in which the copies of a shot count as that shot | source_map |
| Split each shot into layers and blend them, with vector code for the blurring and resampling | blend, layers, resample |
| Rebuild the picture, ease in what's beyond black or white, and recolor the view | layers, sheet, tone, view_colors |
| Fit and brighten the picture | finishing, fitting, brightening |
| Write both files as their rows are made, unless the picture is fitted, brightened or a JPEG | saving, formats/ |

src/plain/ has plain versions of the search for what moved, of the blend and of the JPEG reader, which aren't part of the command. pyramid.stet says what a picture's layers are, and src/proofs/ has the longer proofs. The tests in src/command/ run the command on a simulated machine, and the scripts in test/ run the built one. `python3 test/room.py` draws three more sample shots in the current folder. NOTES.md has the rules that must always hold, and the finer ones.

## What's proved
`stet prove --thorough` proves these of the command's own code. Except where overflow is named, they cover the runs that finish, since indexes, sizes and other arithmetic are checked at run time. The *covered shots* are the shots with each place painted over from its chosen shot.

**The blend**
- The weights are never negative, and add up to 4,096 at every pixel of every layer. That they follow the scores is only tested, as is the division in floats that finds them.
- Each sample of each blended layer is an average of the covered shots' own samples of that layer, by weights that add up to 4,096, for any size of picture, tile and band. That the weights are those of that very pixel is only tested.
- If the covered shots are all one picture, the blend is exactly that picture's layers, and rebuilding those returns it exactly. Easing the result into black and white is only tested.
- Halving a shot's rows, splitting off their details, mixing those and rebuilding never overflow, on any picture.
- Recoloring the view never raises a pixel's highest color, so nothing newly burns out.

The blend's steps are proved one by one, and in a plain loop. The command takes them on several cores, which a proof can't follow, so a test checks that the layers are the same. Handing each step's result to the next, from the study of the shots to the file, is only tested. The plain blend has its own proofs of the total, of the one source, and of an exact rebuild that never overflows.

**Places**

These start from what the command found in the shots, and finding it is only tested: which shot is the darkest and which is preferred, where the places are, which are large, which shot differs at each, how much each shot burns, and whether the darkest may show a passer-by. So it isn't proved that someone is left out of the picture, or is seen only once.

- Each place's usual shot follows the three rules for it. A place comes from that shot if none is preferred or in the two cases above, and otherwise from the preferred shot.
- No place comes from a shot that burns it out, unless that's the darkest.
- A place comes from one of the shots that agree there, or else from one shot that all the remaining places share.
- Every pixel of a place has the shot that was chosen for it. No pixel is in two places, and no other pixel has a chosen shot.
- In a place, each covered shot holds only the chosen shot's pixels, passed through a table of levels. Everywhere else it's as it was. That the tables give a place the room's colors is only tested.
- The map is drawn from weights that are all on the chosen shot in a place, and are the blend's everywhere else. Turning those into colors, and printing the key, are only tested.

**Fitting and brightening**
- A fitted picture fits its box and is never enlarged. If it had to shrink, one side just fits, and the other is rounded in proportion and at least 1. Its pixels are only tested.
- Brightening never washes out the view: no pixel gets darker, none newly reaches 250, and two pixels' levels stay in order and at least half as far apart, rounded down. That's before a JPEG's losses, which can take a few more pixels to 250.
- Given the picture's level, each color of each brightened pixel is just what the rule says. Finding that level, and the one that's printed for afterward, is only tested.

**The files**
- Only the step that saves the two outputs writes files. It doesn't start until all of the shots have been read, the system has said that neither output is one of them, and both have passed the check for someone else's file. That the check tells those apart, and is made again at the end, is only tested.

## What's only tested
`stet test --thorough --scripts` checks these. Its rooms are drawn ones, and no shot is a real camera's. A picture *matches* another here if each square of 20 by 20 pixels averages within 10 levels of it.

- The order of the shots, the places, the tables, the picture, the map and the key are exactly the plain version's, on generated shots and at up to 6000 by 4000. The two share the proved choice of shots, and the code for curves, limits and tables, which has its own tests. Fitting and brightening have plain versions too, and copies of a harsh shot come back exactly.
- Both the room and the view are visible. The view is within 10 degrees of the dark shot's hue, whatever the walls, and its specks, its paleness and its burnt pixels are held to fixed bounds. Outside the window and the sunlit patch, test/empty matches its picture without the recoloring.
- A still room has no places, even from a camera that fades bright colors.
- Someone who is left out leaves no ghost or smear. The picture matches the still room's for test/busy, the sofa in test/back, test/agent with `--prefer`, the walker in test/fade and 50 close coats. Generated rooms check other places and colors, faint parts, and someone who is kept.
- A passer-by appears once at most. The generated walks let off the darkest shot's undetected pixels in front of the view, or with a preferred shot all of that walker if any part is undetected. About 1 walk in 6,000 still fails, for the sliver against a wall that's among the limits.
- `--prefer` finds the same places, and only changes the map in them and one pixel around. It changes nothing in a still room.
- Pictures are read and written correctly. One that's cut short, breaks its format or has data left over is refused without a crash, and one that's too large is refused from its header.
- A JPEG reads back close to its picture, and has the tables that other programs write. With `--brighten 170`, test/busy takes under 250 KB and averages within 2 levels of its PNG. That libjpeg and Go's library open it was only tried by hand.
- A shot or someone else's file isn't replaced, even through a link or if it arrives during the run. A mix of this command's files and other shots is refused, and so are two names for one output. A crash or a power cut leaves each output whole.
- A blend's memory goes by its pixels, whatever their shape and however many places there are.
- This page's two runs of the command print just what they show.
