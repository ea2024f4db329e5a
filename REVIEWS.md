# Reviews

## 2027-01-08, at ac44ad6
Three bugs. All the shots were drawn ones, and none came from a real camera.

Nothing was wrong in these:
- 4,269 JPEGs from libjpeg, in many sizes, samplings, scans and restart intervals. Each read within 3 levels of libjpeg's own reading.
- 33,000 runs on damaged files and on odd brackets of 2 to 9 shots, with the options mixed. None crashed, libjpeg read the JPEGs that were written, and `--prefer` never changed the list of places.
- Pipes, links, folders, a full device, odd names, an output among the shots, and the edges of each option.
- Nine shots of 24 megapixels, and 90 small ones, each in under 2 seconds.

### Making the bugs' input
Run this in an empty folder, with `$empty` set to test/empty. `paint.py` paints a band of one color from top to bottom, for someone in a plain coat who passes close to the camera. Without a color, it only adds grain.

    for n in dark medium bright; do roomblend $empty/$n.jpg $empty/$n.jpg -o $n.ppm; done
    cat > paint.py <<'END'
    import random, sys
    source, out, grain, left, width, *coat = sys.argv[1:]
    *head, pixels = open(source, "rb").read().split(b"\n", 3)
    pixels, rng = bytearray(pixels), random.Random(source)
    for y in range(1000):
        for x in range(int(left), int(left) + int(width)):
            for c in range(3):
                at = 3 * (1500 * y + x) + c
                level = int(coat[c]) if coat else pixels[at]
                pixels[at] = min(max(round(rng.gauss(level, int(grain))), 0), 255)
    open(out, "wb").write(b"\n".join(head + [pixels]))
    END

### Bug 1: someone who is left out turns the whole room the color of their coat
    python3 paint.py bright.ppm coat.ppm 2 780 500 180 150 60
    roomblend coat.ppm coat.ppm -o coat.jpg
    roomblend dark.ppm medium.ppm coat.jpg -o room.png

- **Right:** about the empty room's picture. The yellow coat covers a third of the bright shot and is in no other. Someone who is left out leaves no ghost or smear (NOTES.md's rules 2 and 7), and a place matches the room in color.
- **It did:** exit 0, with `moved: 1500x1000 at 0,0, taken from dark.ppm`. The gray walls are mustard, the blue sofa is green and the red picture is magenta, though the coat was nowhere near the sofa. The 20 by 20 square at 60,600 averages 145,121,60, and the empty room's is 132,127,119. `--prefer dark.ppm` doesn't help.
- A green coat (`2 680 500 60 120 60`) with `--prefer dark.ppm` turns the walls violet.

### Bug 2: someone close to the camera in one shot is kept, and hides the view
    python3 paint.py bright.ppm coat.ppm 2 780 450 50 90 160
    roomblend coat.ppm coat.ppm -o coat.jpg
    roomblend dark.ppm medium.ppm coat.jpg -o room.png

- **Right:** the empty room, with that place from dark.ppm. The dark and medium shots are untouched and agree, and the dark one burns out next to nothing, so README.md's first rule for what moved applies. The view should be visible (NOTES.md's rule 4), and only 30% of the frame moved.
- **It did:** exit 0, with `moved: 1500x1000 at 0,0, taken from coat.jpg`. The whole blue coat is in the picture, over most of the window.
- It happens with a quarter of the frame too (`2 450 375 150 40 40`). In another drawn room it happened with a patterned coat, and with four shots.

I tried 500 such coats, in the medium or the bright shot, in seven colors and at random positions:

| Share of the frame | Runs | Kept (bug 2) | Other wide damage, such as bug 1 |
|-|-|-|-|
| 10% | 105 | 0 | 0 |
| 20% | 103 | 2 | 1 |
| 25% | 95 | 8 | 5 |
| 30% | 101 | 23 | 8 |
| 33% | 96 | 31 | 8 |

Wide damage is over 20 of the picture's 600 squares being over 20 levels from the empty room's.

### Bug 3: grain in a still room counts as movement, so `--prefer` changes the picture
    for n in dark medium bright; do python3 paint.py $n.ppm g$n.ppm 5 0 1500; done
    roomblend gdark.ppm gmedium.ppm gbright.ppm -o a.ppm
    roomblend gdark.ppm gmedium.ppm gbright.ppm -o b.ppm --prefer gdark.ppm

- **Right:** no `moved:` line, and the same picture twice. Nothing moved, so `--prefer` changes nothing (the ticket, and NOTES.md's rule 14).
- **It did:** both runs list `moved: 20x20 at 248,644`, from gmedium.ppm and then from gdark.ppm. The pictures differ by up to 115 levels.
- It's small. With grain of 5 to 8 levels, 13 of 15 other brackets, as PPM or JPEG, had one to four false places. With 4 or less, 1 of 15 did.

### Known gaps that could hurt, for the owner to decide
I saw each of these. README.md or NOTES.md allows them.

1. **A PNG or PPM original can be lost by a slip.** `roomblend --out shots/*.png` replaces the first shot with a blend of the rest, and exits with 0. Only JPEGs are guarded against that.
2. **`--prefer` is passed over at a window, with no warning.** An agent who stood there in the dark and medium shots is kept, whole, with `--prefer` on the bright one. That's the open question in NOTES.md.
3. **`--prefer` on the dark shot can leave a piece of someone.** An agent in red stood on a brown floor in the other two shots. Their feet went undetected, and stayed as a solid red block.
4. **A walker who is missed against the view can be seen twice, even without `--prefer`.** The test "wherever someone walks, the picture shows them once at most" fails on seeds 53, 380 and 395, so it may also fail the gate by chance.
5. **A damaged JPEG is usually accepted.** Of 100 single flipped bits in a shot, 73 were, and the worst changed the picture by 137 levels.
6. **A file that isn't a picture is read whole before it's refused.** A 2 GB file among the shots, such as a video that `shots/*` matched, took 2 GB. With /dev/zero the run was killed.

## 2027-01-08, at b36fcfe
Four more bugs, numbered on from the review above. The code is the same, so its three still stand. This one looked at still rooms, changes of light, second runs and the formats that it left out. Again, no shot came from a real camera.

Nothing was wrong in these:
- 1,500 PNGs of every color type, depth, filter and interlacing, and Exif's eight orientations in both byte orders. Each read exactly.
- 400 runs of `--fit` with `--brighten`, against the ticket's rule in exact fractions.
- Three runs at once into the same outputs, 40 times, runs that were killed, and a limit on a file's size. The outputs stayed whole.
- One to four cores, and valgrind's processor, which lacks AVX-512. The files were the same.
- Three shots of exactly 250,000,000 pixels, in under 4 seconds and about 6 GB, and strips of 1 by 3,000,000.

Of 300 still rooms with two to nine shots, 6 listed false places, as in bugs 3 and 7. Of 160 passers-by of ordinary size, 13 left a square over 10 levels off. The worst four looked like what was behind them, which README.md allows.

Run each recipe in an empty folder, with `$test` set to the project's test/.

### Bug 4: a second run that takes in the first one's picture comes out in false colors
    mkdir shots; cp $test/busy/*.jpg shots
    roomblend shots/*.jpg -o shots/room.jpg
    roomblend shots/*.jpg -o again.png

- **Right:** about the first run's picture, or a refusal that names room.jpg. It's README.md's own `shots/*.jpg`, run twice, as someone would to try an option. The extra file shows the same room in its true colors, and is a JPEG that this command wrote.
- **It did:** exit 0, with `moved: 1500x1000 at 0,0, taken from shots/room.jpg`. The gray walls and ceiling are green and purple, and the view has violet blocks. The 20 by 20 square at 700,100 averages 110,137,144, and the first run's is 116,117,122.
- All 12 tries listed nearly the whole frame as one place, and spoiled the picture. Those were the six rooms in test/, with and without `--brighten 170` on the first run.

### Bug 5: a light that's on in one shot leaves ragged stains on the wall
    cat > lamp.py <<'END'
    import math, sys
    *head, pixels = open(sys.argv[1], "rb").read().split(b"\n", 3)
    pixels = bytearray(pixels)
    for at, level in enumerate(pixels):
        glow = math.exp(-math.hypot(at // 3 % 1500 - 260, at // 4500 - 450) / 300)
        pixels[at] = min(round(level * (1 + (0.8, 0.6, 0.3)[at % 3] * glow)), 255)
    open(sys.argv[1], "wb").write(b"\n".join(head + [pixels]))
    END
    roomblend $test/empty/bright.jpg $test/empty/bright.jpg -o lit.ppm
    python3 lamp.py lit.ppm
    roomblend $test/empty/dark.jpg $test/empty/medium.jpg lit.ppm -o room.png

- **Right:** a smooth wall, with or without the warm glow around the lamp. It's smooth in all three shots, and a place "matches the room around it in color, brightness and contrast" (NOTES.md).
- **It did:** exit 0, with 12 places, as far off as the window and the right wall. The back wall has dark gray stains with hard, stepped edges, like damp. The square at 300,280 averages 62,60,61, and the one at 300,340 averages 104,93,77. The empty room's are 94,87,75 and 117,104,86. `--prefer` on the medium shot doesn't help.
- Fainter stains came with the glow in the medium shot, and with a bright shot whose corners are 27% darker, as another aperture might make them.

### Bug 6: colored walls tint the view, so a red room has a violet sky and a khaki lawn
`draw.py` draws test/room.py's still room, given the window's scale and the walls' color.

    cat > draw.py <<'END'
    import room, sys
    size, *wall = map(float, sys.argv[1:])
    usual = room.light
    def light(x, y, *_):
        u, v = 435 + (x - 435) / size, 145 + (y - 145) / size
        if 322 <= u < 548 and 52 <= v < 240: return usual(u, v, None, None)
        daylight = 0.05 + 0.25 * room.math.exp(-((x - 435) ** 2 + (y - 260) ** 2) / 70000)
        is_wall = y < 288 and (x > 270 or room.paint(x, y) == room.paint(x, 0))
        return room.scaled(wall if is_wall else room.paint(x, y), daylight)
    room.light = light
    for n, name in enumerate(room.EXPOSURES): room.save(name + ".ppm", room.shoot(n, True))
    END
    PYTHONPATH=$test python3 -B draw.py 0.6  0.6 0.1 0.1
    roomblend dark.ppm medium.ppm bright.ppm -o room.png

- **Right:** a blue sky and a green lawn, as in dark.ppm, which burns out none of the view. SPEC.md asks for a natural picture, and the owner has called a violet sky and a khaki lawn a fault before (cea5e6f).
- **It did:** exit 0, with no places. The sky is lilac, the clouds are pink and the lawn is khaki. A smaller window (`0.3`) is worse, and terracotta walls (`0.5  0.6 0.25 0.12`) do it too.

| Average of | dark.ppm | The picture | The picture with beige walls (`0.6  0.72 0.66 0.55`) |
|-|-|-|-|
| Sky, 12x6 at 402,97 | 111,149,203 | 208,199,239 | 185,210,245 |
| Lawn, 30x10 at 384,181 | 101,132,70 | 219,202,146 | 204,224,159 |

### Bug 7: the owner's still room lists movement when 2.jpg is left out
    roomblend $test/fade/{1,3,5}.jpg -o a.png
    roomblend $test/fade/{1,3,5}.jpg -o b.png --prefer $test/fade/1.jpg

- **Right:** no `moved:` line, and the same picture twice (NOTES.md's rule 14). These are the dark, middle and bright shots of a room that the owner says is still, with no grain added.
- **It did:** both runs list `20x24 at 248,552` and `24x112 at 248,584`, which are the lamp's pole. With `--prefer`, the black pole has brown patches, and the pictures differ by up to 97 levels.
- It's small. All 7 choices of shots that have 1.jpg and lack 2.jpg list the pole. The other 27 choices from test/fade, test/soft and test/empty list nothing.

### More gaps that could hurt, for the owner to decide
7. **A small or distant window comes out mostly burnt out.** With `draw.py 0.12  0.85 0.85 0.85` it's 0.2% of the frame. A third of it is white and 78% is burnt out, though dark.ppm burns out none. At 0.6% of the frame, 63% is burnt out. NOTES.md lets the brightest 0.2% be cut off, but rule 4 promises the view.
8. **A shot of another room isn't refused, if it's the same size.** One added to test/empty turned the blue sofa brown and the table violet, with exit 0. Rule 6's "mismatched" only covers sizes.
9. **Giving each shot twice can keep a passer-by,** as when a folder has two copies of each. Then two shots differ, and not one. test/busy given twice keeps the dark shot's person, with parts missing.
