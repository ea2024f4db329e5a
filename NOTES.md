# Notes

## Open questions about the spec
- The spec doesn't say what a source map looks like. Here it's a second picture, in which each shot has a color, and each pixel mixes those colors by the shots' weights.
- The spec doesn't say which exposure a moving object should come from. Here it's one that shows that part of the picture well, so a passer-by may be kept whole, or left out.

## Rules that must always hold
1. The blending weights add up to the same total at every pixel, in every layer.
2. A moving object that was detected takes its weight from just one shot, and leaves no ghost from the others.
3. Splitting a picture into layers and rebuilding it returns the original exactly.
4. I can see both the room and the view through its windows.
5. My shots are never overwritten, and a failed run leaves no half-written picture.
6. A damaged or mismatched shot is refused with a message, and never crashes the command.
