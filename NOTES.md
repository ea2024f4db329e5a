# Notes

## Open questions about the spec
- May places change, to catch a sliver of a walker against a wall? Such pixels count as a second sighting, and 5 of 30,000 generated walks have up to a row of them, in a part that's under 4 pixels thick and isn't detected. The gate's walks have none. In src/passers_by.tests, seeds 1064, 4325, 11389, 14475 and 19463 show it, without a preferred shot. Finding them would change places, which the owner has ruled out for now.
- Should shots that are five or more stops apart give up color to be smooth? There the darker shot's grain can show as specks in the view, against rule 16. Spreading its colors less would hide that, but the view mustn't get paler, so it's a limit in README.md.

## Rules that must always hold
1. The blending weights add up to the same total at every pixel, in every layer.
2. A moving object that was detected takes its weight from just one shot, and leaves no ghost from the others. A re-exposed copy of a shot counts as that shot.
3. Splitting a picture into layers and rebuilding it returns the original exactly.
4. I can see both the room and the view through its windows.
5. My shots are never overwritten, and a failed run leaves no half-written picture.
6. A mismatched shot, or one whose damage can be told from its format, is refused with a message. No shot crashes the command.
7. Someone who is left out leaves no smear of the parts that were detected, wherever the chosen shot shows what was behind them. A place needn't fade like the room around it, and that isn't a smear.
8. A detected passer-by who is somewhere else in each shot appears once at most.
9. No place is taken from a shot that burns it out, unless that's the darkest shot.
10. A shot that's too large is refused before it can use up the memory.
11. Nothing is taken for moving just because my camera fades bright colors toward white.
12. Brightening never washes out the view. Before any JPEG's losses, no pixel gets darker, none newly reaches 250, and two pixels' levels stay in order and at least half as far apart, rounded down.
13. A file that this command didn't write is never overwritten, unless it's empty.
14. `--prefer` only changes which shot a place comes from. The same places are listed in the same order, and where nothing moved at all, the picture, the map and the key are as without it. Rules 8 and 9 outrank it.
15. The color of my walls doesn't change the color of the view. The view is whatever the bright shot burns out.
16. A view that's smooth in my shots is smooth in the picture.

## Other rules
- How pale the view is goes by how far each pixel's lowest color is from its highest, averaged over what the bright shot burns out.
- Shots are ordered by their average brightness, and equal ones stay as given. But a shot goes before its neighbor if it's over 8 levels darker in more than a third of its samples, and in a third more than it's that much brighter in.
- Copies of one shot blend to exactly that shot.
- Shots are brought to 8 bits a color. Transparency, color profiles and other metadata are ignored, and aren't copied to the outputs.
- A shot with more data than its pixels take is damaged. But a JPEG may have padding, and anything after its end marker, and a PPM may have a newline or more pictures after its first. Those are ignored. A JPEG's padding is bytes of all zeros or all ones, and any other stray byte after its pixels is refused.
- A comment in a PPM's header may directly follow a number, and counts as the newline that ends it.
- A JPEG is turned upright as its Exif notes say, before sizes are compared.
- Motion is judged in patches of 4 by 4 pixels, which are grouped in cells of at least 1/256 of the short side. Something that changes less than a third of a cell, or that looks like what's behind it, isn't detected.
- "A few stray patches" are groups of up to three cells, which come to less than a quarter of what changed in the one shot that differs. A speck that's a place by itself counts as differing.
- Each place where something was is listed as its own moving object, unless the places touch.
- A place that's taken from one shot matches the room around it in color, brightness and contrast. It may have more grain, and be less faded.
- In such a place, white that's burnt out is darkened like the level just below it.
- The coarse layers reach across the picture, so a moving object shifts the still parts a little too.
- The brightest and the darkest 0.2% of the blend may be cut off at white and black.
- `--prefer` goes by the file, so a link to a shot is that shot, and a copy isn't. If the file was given twice, it means the first. It's checked before any shot is read.
- For `--prefer`, a place from the darkest shot also counts as one that may show a passer-by if it differs, by more than a few stray patches, where all the other shots are near white and agree.
- Only the `moved:` lines and the map tell that a place didn't come from the preferred shot. There's no warning.
- `--fit` takes digits, a small `x` and digits. It prints the size even if nothing shrank.
- The level that `--brighten` goes by, and a JPEG's limit of 65,500, are those of the fitted picture.
- A JPEG counts as this command's only while every byte is as it was written. A copy counts, but not one that another program has edited, tagged or cut short.
- A PNG or PPM counts as this command's if it has the command's note at its start, even if it was edited afterward. Any of its files may be replaced by one of another format.
- An output that's a folder, or that can't be read to tell whose it is, is refused.
- The map is saved first, so a failed run may leave a new map beside an old picture.
- If someone else's file arrives at an output during a run, the run is refused just before it would be replaced. The map may have been saved by then.
- A run that's killed may leave a hidden, unfinished file beside each output. The next run that writes that output removes it.
- The picture and the map can't be the same file. If that only shows once the file is there, as with a link to a new file, the run is refused after the map has been saved.
