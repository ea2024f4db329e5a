# Notes

## Open questions about the spec
- The spec doesn't say what a source map looks like. Here it's a second picture, in which each shot has a color, and each pixel mixes those colors by the shots' weights.
- The spec doesn't say which exposure a moving object should come from. Here it's one that shows that part of the picture well, so a passer-by may be kept whole, or left out. Should people always be left out where that's possible?
- "Just one exposure" is taken to mean the whole object, with a margin. So someone who stands half in front of a window keeps a pale rim there, since no one shot shows both them and the view.
- In the coarser layers, a moving object's weights are blurred like any others. The other shots show a re-exposed copy of its source there, so none of their own pixels are used.

## Rules that must always hold
1. The blending weights add up to the same total at every pixel, in every layer.
2. A moving object that was detected takes its weight from just one shot, and leaves no ghost from the others.
3. Splitting a picture into layers and rebuilding it returns the original exactly.
4. I can see both the room and the view through its windows.
5. My shots are never overwritten, and a failed run leaves no half-written picture.
6. A mismatched shot, or one whose damage can be told from its format, is refused with a message. No shot crashes the command.

## Other rules
- Shots are ordered by their average brightness, and equal ones stay as given.
- Copies of one shot blend to exactly that shot.
- Shots are brought to 8 bits a color. Transparency, color profiles and other metadata are ignored, and aren't copied to the outputs.
- A JPEG is turned upright as its Exif notes say, before sizes are compared.
- Motion is judged in patches of 4 by 4 pixels, which are grouped in cells of at least 1/256 of the short side. Something that changes less than a third of a cell, or that looks like what's behind it, isn't detected.
- Each place where something was is listed as its own moving object, unless the places touch. They share one shot wherever it shows them well, so that the thing doesn't appear twice.
- The brightest and the darkest 0.2% of the blend may be cut off at white and black.
- An existing output is replaced. The map is saved first, so a failed run may leave a new map beside an old picture.
- The picture and the map can't be the same file.
