# Notes

## Open questions
- **How close is "about equally close"?** The spec gives no number. An area is doubtful if a second
  color is at most 25% farther from it than the nearest one. The caller can change that.

## Rules that must always hold
1. A pattern never spills outside its own area.
2. Areas with the same color and spacing line up exactly.
3. An area about equally close to two colors is listed, and left unhatched.
4. Every pixel of the plate is pure black or pure white.
5. An area is only hatched at a spacing that it can hold. If it can hold none, it's listed.
6. A small charge isn't lost: it keeps its shape and gets an outline.
7. A blurred edge never becomes an area of its own.
