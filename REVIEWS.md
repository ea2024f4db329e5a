# Reviews

## 2027-01-08, at ac44ad6
Three bugs. All the shots were drawn ones, and none came from a real camera.

Nothing was wrong in these:
- 4,269 JPEGs from libjpeg, in many sizes, samplings, scans and restart intervals. Each read within 3 levels of libjpeg's own reading.
- 33,000 runs on damaged files and on odd brackets of 2 to 9 shots, with the options mixed. None crashed, libjpeg read the JPEGs that were written, and `--prefer` never changed the list of places.
- Pipes, links, folders, a full device, odd names, an output among the shots, and the edges of each option.
- Nine shots of 24 megapixels, and 90 small ones, each in under 2 seconds.

### Making the bugs' input
Run this in an empty folder, with `$empty` set to test/empty. `paint.py` paints a band of one color from top to bottom, for someone in a plain coat who passes close to the camera. Without a color, it only adds grain.

    for n in dark medium bright; do roomblend $empty/$n.jpg $empty/$n.jpg -o $n.ppm; done
    cat > paint.py <<'END'
    import random, sys
    source, out, grain, left, width, *coat = sys.argv[1:]
    *head, pixels = open(source, "rb").read().split(b"\n", 3)
    pixels, rng = bytearray(pixels), random.Random(source)
    for y in range(1000):
        for x in range(int(left), int(left) + int(width)):
            for c in range(3):
                at = 3 * (1500 * y + x) + c
                level = int(coat[c]) if coat else pixels[at]
                pixels[at] = min(max(round(rng.gauss(level, int(grain))), 0), 255)
    open(out, "wb").write(b"\n".join(head + [pixels]))
    END

### Bug 1: someone who is left out turns the whole room the color of their coat
    python3 paint.py bright.ppm coat.ppm 2 780 500 180 150 60
    roomblend coat.ppm coat.ppm -o coat.jpg
    roomblend dark.ppm medium.ppm coat.jpg -o room.png

- **Right:** about the empty room's picture. The yellow coat covers a third of the bright shot and is in no other. Someone who is left out leaves no ghost or smear (NOTES.md's rules 2 and 7), and a place matches the room in color.
- **It did:** exit 0, with `moved: 1500x1000 at 0,0, taken from dark.ppm`. The gray walls are mustard, the blue sofa is green and the red picture is magenta, though the coat was nowhere near the sofa. The 20 by 20 square at 60,600 averages 145,121,60, and the empty room's is 132,127,119. `--prefer dark.ppm` doesn't help.
- A green coat (`2 680 500 60 120 60`) with `--prefer dark.ppm` turns the walls violet.

### Bug 2: someone close to the camera in one shot is kept, and hides the view
    python3 paint.py bright.ppm coat.ppm 2 780 450 50 90 160
    roomblend coat.ppm coat.ppm -o coat.jpg
    roomblend dark.ppm medium.ppm coat.jpg -o room.png

- **Right:** the empty room, with that place from dark.ppm. The dark and medium shots are untouched and agree, and the dark one burns out next to nothing, so README.md's first rule for what moved applies. The view should be visible (NOTES.md's rule 4), and only 30% of the frame moved.
- **It did:** exit 0, with `moved: 1500x1000 at 0,0, taken from coat.jpg`. The whole blue coat is in the picture, over most of the window.
- It happens with a quarter of the frame too (`2 450 375 150 40 40`). In another drawn room it happened with a patterned coat, and with four shots.

I tried 500 such coats, in the medium or the bright shot, in seven colors and at random positions:

| Share of the frame | Runs | Kept (bug 2) | Other wide damage, such as bug 1 |
|-|-|-|-|
| 10% | 105 | 0 | 0 |
| 20% | 103 | 2 | 1 |
| 25% | 95 | 8 | 5 |
| 30% | 101 | 23 | 8 |
| 33% | 96 | 31 | 8 |

Wide damage is over 20 of the picture's 600 squares being over 20 levels from the empty room's.

### Bug 3: grain in a still room counts as movement, so `--prefer` changes the picture
    for n in dark medium bright; do python3 paint.py $n.ppm g$n.ppm 5 0 1500; done
    roomblend gdark.ppm gmedium.ppm gbright.ppm -o a.ppm
    roomblend gdark.ppm gmedium.ppm gbright.ppm -o b.ppm --prefer gdark.ppm

- **Right:** no `moved:` line, and the same picture twice. Nothing moved, so `--prefer` changes nothing (the ticket, and NOTES.md's rule 14).
- **It did:** both runs list `moved: 20x20 at 248,644`, from gmedium.ppm and then from gdark.ppm. The pictures differ by up to 115 levels.
- It's small. With grain of 5 to 8 levels, 13 of 15 other brackets, as PPM or JPEG, had one to four false places. With 4 or less, 1 of 15 did.

### Known gaps that could hurt, for the owner to decide
I saw each of these. README.md or NOTES.md allows them.

1. **A PNG or PPM original can be lost by a slip.** `roomblend --out shots/*.png` replaces the first shot with a blend of the rest, and exits with 0. Only JPEGs are guarded against that.
2. **`--prefer` is passed over at a window, with no warning.** An agent who stood there in the dark and medium shots is kept, whole, with `--prefer` on the bright one. That's the open question in NOTES.md.
3. **`--prefer` on the dark shot can leave a piece of someone.** An agent in red stood on a brown floor in the other two shots. Their feet went undetected, and stayed as a solid red block.
4. **A walker who is missed against the view can be seen twice, even without `--prefer`.** The test "wherever someone walks, the picture shows them once at most" fails on seeds 53, 380 and 395, so it may also fail the gate by chance.
5. **A damaged JPEG is usually accepted.** Of 100 single flipped bits in a shot, 73 were, and the worst changed the picture by 137 levels.
6. **A file that isn't a picture is read whole before it's refused.** A 2 GB file among the shots, such as a video that `shots/*` matched, took 2 GB. With /dev/zero the run was killed.
