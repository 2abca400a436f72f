# Notes

## Open questions
- Is a shape that the map's own edge cuts in two "whole" or "clipped", if both halves are on the page? It's counted as clipped.
- The spec names no input format. The program reads GeoJSON, which is what map sites export.

## Rules that must always hold
1. A shape that crosses the date line never streaks across the page.
2. Asking for true area always gets an equal-area projection, and asking for true shape a conformal one.
3. Every feature that I give it is counted exactly once: drawn whole, clipped or out of view.
4. No shape is drawn outside the frame, and nothing from beyond the horizon shows through.
5. A long segment follows its great circle, and the land is filled where the land is.
6. The grid's labels, the scale bar and the ellipses tell the truth about the map.
