# Notes

## Rules that must always hold
1. The blending weights add up to the same total at every pixel, in every layer.
2. A moving object that was detected takes its weight from just one shot, and a re-exposed copy of a shot counts as that shot. The others leave no ghost, and someone who is left out leaves no smear of the parts that were detected, wherever the chosen shot shows what was behind them.
3. Splitting a picture into layers and rebuilding it returns the original exactly.
4. I can see both the room and the view through its windows.
5. My shots are never overwritten, and nor is any other file that this command didn't write, unless it's empty. A failed run leaves no half-written picture.
6. A mismatched shot, or one whose damage can be told from its format, is refused with a message. One that's too large is refused before it can use up the memory. No shot crashes the command.
7. A detected passer-by who is somewhere else in each shot appears once at most.
8. No place is taken from a shot that burns it out, unless that's the darkest shot.
9. Nothing is taken for moving just because my camera fades bright colors toward white.
10. Brightening never washes out the view. Before any JPEG's losses, no pixel gets darker, none newly reaches 250, and two pixels' levels stay in order and at least half as far apart, rounded down.
11. `--prefer` only changes which shot a place comes from. The same places are listed in the same order, and where nothing moved at all, the picture, the map and the key are as without it. Rules 7 and 8 outrank it.
12. The color of my walls doesn't change the color of the view, and a view that's smooth in my shots is smooth in the picture.

## Other rules
### Shots
- Shots are ordered by their average brightness, and equal ones stay as given. But a shot goes before its neighbor if it's over 8 levels darker in more than a third of its samples, and in a third more than it's that much brighter in.
- Shots are brought to 8 bits a color. Transparency, color profiles and other metadata are ignored, and aren't copied to the outputs.
- A shot with more data than its pixels take is damaged. But a JPEG may have padding, and anything after its end marker, and a PPM may have a newline or more pictures after its first. Those are ignored. A JPEG's padding is bytes of all zeros or all ones, and any other stray byte after its pixels is refused.
- A comment in a PPM's header may directly follow a number, and counts as the newline that ends it.
- A JPEG is turned upright as its Exif notes say, before sizes are compared.

### The blend
- Copies of one shot blend to exactly that shot.
- The brightest and the darkest 0.2% of the blend may be cut off at white and black.
- How pale the view is goes by how far each pixel's lowest color is from its highest, averaged over the view.

### Places
- Motion is judged in patches of 4 by 4 pixels, which are grouped in cells of at least 1/256 of the short side. Something that changes less than a third of a cell, or that looks like what's behind it, isn't detected.
- "A few stray patches" are groups of up to three cells, which come to less than a quarter of what changed in the one shot that differs. A speck that's a place by itself counts as differing.
- Something that moved has a place for each spot where it was, unless those touch.
- White that's burnt out in a place is darkened like the level just below it.
- The coarse layers reach across the picture, so a place shifts the still parts a little too.

### Options
- If the file that `--prefer` names was given twice, it means the first. It's checked before any shot is read.
- `--fit` takes digits, a small `x` and digits.
- The level that `--brighten` goes by, and a JPEG's limit of 65,500, are those of the fitted picture.

### Outputs
- A copy of this command's JPEG counts as this command's too. So does a PNG or PPM that was edited afterward, if it still has the command's note at its start. Any of its files may be replaced by one of another format.
- An output that's a folder, or that can't be read to tell whose it is, is refused.
- The map is saved first. So a run that fails, or that's refused because someone else's file arrived at the picture's name, may leave a new map beside an old picture.
- The picture and the map can't be the same file. If that only shows once the file is there, as with a link to a new file, the run is refused after the map has been saved.
- A run that's killed may leave a hidden, unfinished file beside each output. The next run that writes that output removes it.
