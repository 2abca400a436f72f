# Notes

## Open questions
None.

## Rules that must always hold
1. A shape that crosses the date line never streaks across the page.
2. Asking for true area always gets an equal-area projection, and asking for true shape a conformal one.
3. Every feature that I give it is counted exactly once: drawn whole, clipped or out of view.
4. No shape is drawn outside the frame, and nothing from beyond the horizon shows through.
5. A long segment follows its great circle, except under rule 7, and the land is filled where the land is.
6. The grid's labels, the scale bar and the ellipses tell the truth about the map.
7. A parallel that's given by its two ends, or a band by its four corners, is drawn at its own latitudes all the way round, wherever it's in view, on every projection. But within 11 m of a pole that the map stretches into an edge, a parallel or a band's coast is a dot.
8. The key tells the truth: every piece of a grouped feature looks like its own group's sample and no other's, however the map cuts it, within README.md's limits.
9. Every feature is counted in exactly one group or in none, and those counts add up to the totals.
10. The note names the projection that's really drawn.
11. Naming the projection that it would have chosen gives the same map, but for the note.
12. A file's cut through a lake at the date line is never drawn as a coast.
13. No place is hidden by its own name, and the title is on the paper.
14. In its row of the key, each name is at most half as far from its own nearest sample as from any other entry's.

## Other rules
- GeoJSON and CSV are the inputs.
- A shape that the map's edge cuts in two is clipped, even if both halves are on the page.
- One GeoJSON Feature or CSV row is one feature, however many parts it has. If only some parts are in view, it's clipped. One with no geometry is out of view.
- A parallel or a band starts and ends at its own longitude. So one from 0 to 360 is cut in two by the world map's edge, and is clipped.
- A line through a pole that the map stretches into an edge is drawn in two pieces, so it's clipped.
- A place at such a pole is drawn at its own longitude, or in the middle of that edge if its longitude is outside the frame.
- Any ring but a band encloses its smaller side, whichever way it runs, or its left side if it halves the globe. A fitted map then shows both halves. A ring needn't repeat its first corner.
- A lake outside its shore is filled as land. A fitted map only makes room for it if it's a band.
- Except in a band, an edge along 0° or 360° is a coast.
- Except in a band, an outline's edge along the date line or a pole is taken for a cut in the file, so no coast is drawn there. That means within 1 m of either, or 220 m of a pole if the ring goes through all 360° of longitude there. A cut with no land beside it is drawn after all, if nothing else of the outline shows and none of its lakes is in view.
- A segment between opposite points goes by way of the equator, halfway between their longitudes.
- Longitudes may be from -360 to 360. The Earth is a sphere with a radius of 6,371 km.
- A region is wide if it's over 1.25 times as wide as it's tall, on the ground. It's near the equator if its middle is within 15° and it's at most 90° tall. A cone isn't used across the equator, or within 5° of a pole.
- Mercator stops at 85° north and south, even on a map that's fitted to its features. An azimuthal map stops at the horizon, 90° from its center.
- The frame is the smallest rectangle around `--region`, so it may show more at its corners. It's at least 4 cm each way, and the scale is at most 1:2,500.
- With no `--region`, a lone place gets 5° of surroundings, and no features at all get the world.
- A name that has no room is left off, and the report says how many were. Earlier features get first choice. Only places' names are printed, and the others are tooltips.
- A name may also be in `NAME`, `Name` or `title`, and Natural Earth's `"featurecla": "Coastline"` marks a coast. A CSV's columns may be `lat` and `lon`, `long` or `lng`. One without those headings is refused, even if it's empty.
- With no land in view, the globe is gray instead of blue.
- `-o` refuses to overwrite an input, even one that comes by `- < FILE`. It can't tell where a pipe's data came from.

### With `--projection`
- `--keep` may be given too, but under rule 2 it's refused if the projection keeps the other thing.
- The map is centered on the region. An azimuthal one is centered on the pole if the automatic map would be, and its horizon is then the equator. It's true at the pole, even if the region stops short of it.
- Otherwise the scale is true somewhere in the region, to a tenth of a degree. On Mercator that's in the part short of 85°. A cylinder is never true nearer a pole than 89.9°, nor a cone only at the equator.
- A projection "doesn't suit" a region, given or fitted, in just three cases: a cone if the region crosses the equator or reaches 85°, an azimuthal map if the region goes beyond its horizon, and Mercator if none of the region is short of 85°. A region that only touches the equator or the horizon is fine.
- A thin region at the top or the bottom of a cylinder is at the frame's edge, since the map ends there.
- The ellipses stand for a smaller circle if the usual ones wouldn't fit, as on an equal-area cylinder right by a pole.
- The note ends with `as requested`, even if the automatic choice would have been the same.

### With `--by`
- Values are equal if they're spelled alike. So `10` and `"10"` are one group, but `10.0` is another, and so is `desert` beside `Desert`. A no-break space is an outer space too.
- A CSV's heading matches by Unicode's rules for capitals or by Turkish ones, so `größe` finds `GRÖSSE` and `iklim` finds `İklim`. An accent may be typed as one character or two.
- A feature is in view if the report doesn't count it out of view, even if shading covers it.
- A file without the field is no mistake, so long as some feature has a value.
- A value or a break may have a sign or an exponent. They're compared to about 15 digits. `true`, `false` and anything beyond 1e308 aren't numbers.
- Each group has its own fill, line and symbol, which a black-and-white photocopy tells from each other, from ungrouped features and from the sea. Ranges' fills run from light to dark.
- Looks are given out in order to the groups in view, so a group may look different on a map of another region.
- Only a feature's own lakes stay unshaded. A zone that's drawn across another feature's lake shades it.
- Grouped land lies over ungrouped land, and otherwise later over earlier. Coasts, the grid, routes, places and names stay legible on every fill, and names keep clear of symbols.
- Where they cross shaded land, lines and dots get a white edge, and plain coasts are bolder. On a map with any shaded land, the grid is darker and the ellipses are hollow, since their tint would change a fill.
- An outline's coast is part of its land, so it's thin and solid, in the group's color. Only routes and coast lines get the group's line.
- A grouped line that's simplified to keep its pattern still counts as whole. That goes by feature, so a part that runs close beside an earlier part is left out too. Where it crosses itself at under about 30°, the later pass has a gap.
- A symbol or a wide line at the frame overlaps it, as a dot does, since half of one could pass for another.
- The key lists each group with something in view, or every range, with a sample of each kind of mark that it has in view. A range with nothing in view shows the kinds that the other ranges have in view, or just its fill if they have none. If no group is in view, the key is just its heading.
- The key ends with `Other`, or `No data` with ranges, if ungrouped marks of a kind in the key are in view. That's in italics, since a group may have the same name.
- The key goes below the map or to its right, whichever leaves the map larger, and covers nothing. The map shows the same ground as it would without it. Long names are set smaller, never cut.
- The report has a line for each group or range straight after the totals, in view or not, and then `No group:` if any feature has none.
