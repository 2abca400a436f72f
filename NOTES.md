# Notes

## Open questions
None.

## Rules that must always hold
The code and the tests cite these by number.

1. A shape that crosses the date line never streaks across the page.
2. Asking for true area always gets an equal-area projection, and asking for true shape a conformal one.
3. Every feature is counted exactly once: drawn whole, clipped or out of view. It's also counted in exactly one group or in none, and those counts add up to the totals.
4. No shape is drawn outside the frame, and nothing from beyond the horizon shows through.
5. A long segment follows its great circle, except under rule 7, and the land is filled where the land is. But to keep its pattern, a grouped line may leave out detail of up to about 2 mm, and any pass that runs close beside its own ink, within README.md's limits.
6. The grid's labels, the scale bar and the ellipses tell the truth about the map.
7. A parallel that's given by its two ends, or a band by its four corners, is drawn at its own latitudes all the way round, wherever it's in view, on every projection. But within 11 m of a pole that the map stretches into an edge, a parallel or a band's coast is a dot. And rule 5's limit on grouped lines applies here too, so where two parallels of one grouped feature nearly touch, only the first is drawn.
8. The key tells the truth. Every piece of a grouped feature looks like its own group's sample and no other's, however the map cuts it, within README.md's limits. In its row of the key, each name is at most half as far from its own nearest sample as from any other entry's.
9. The note names the projection that's really drawn.
10. Naming the projection that would have been chosen gives the same map, but for the note.
11. A file's cut through a lake at the date line is never drawn as a coast.
12. No place is hidden by its own name, and the title is on the paper.

## Other rules
These are the ones that neither SPEC.md nor README.md gives.

### Files
- Longitudes may be from -360 to 360, and a ring needn't repeat its first corner.
- A name may also be in `NAME`, `Name` or `title`, and Natural Earth's `"featurecla": "Coastline"` marks a coast.
- A CSV's columns may be `lat` and `lon`, `long` or `lng`. A CSV with no heading for its latitudes or its longitudes is refused, even if it's empty.
- `-o` refuses to overwrite an input even if that comes by `- < FILE`, but it can't tell where a pipe's data came from.

### Shapes and the count
- One GeoJSON Feature or CSV row is one feature, however many parts it has. If only some parts are in view, it's clipped. One with no geometry is out of view.
- A shape that the map's edge cuts in two is clipped, even if both halves are on the page. That includes a line through a pole that the map stretches into an edge. A parallel or a band starts and ends at its own longitude, so it also includes one from 0 to 360 on the world map.
- A place at a stretched pole is drawn at its own longitude, or in the middle of that edge if its longitude is outside the frame.
- Except in a band, an outline's edge along a pole is taken for a cut in the file, as one on the date line is. That means within 1 m of the pole, or 220 m if the ring goes through all 360° of longitude there.
- A cut with no land beside it is drawn after all, if nothing else of the outline shows and none of its lakes is in view.
- A segment between opposite points goes by way of the equator, halfway between their longitudes.

### The map
- The Earth is a sphere with a radius of 6,371 km. An azimuthal map's horizon is 90° from its center.
- A region is wide if it's over 1.25 times as wide as it's tall, on the ground. It's near the equator if its middle is within 15° and it's at most 90° tall.
- The frame is the smallest rectangle around `--region`, so it may show more at its corners. It's at least 4 cm each way, and the scale is at most 1:2,500.
- With no `--region`, a lone place gets 5° of surroundings, and no features at all get the world. A ring that halves the globe gets both halves. No room is made for a lake outside its shore, unless it's a band.
- Earlier features get first choice of room for their names. Only places' names are printed, and the others are tooltips.
- With no land in view, the globe is gray instead of blue.

### With `--projection`
- A fitted region has to suit the projection, just as a given one does. One that only touches the equator or the horizon suits it.
- Mercator is true in the part of the region that's short of 85°. A cylinder is never true nearer a pole than 89.9°, nor a cone only at the equator.
- A thin region at the top or the bottom of a cylinder is at the frame's edge, since the map ends there.
- The ellipses stand for a smaller circle if the usual ones wouldn't fit, as on an equal-area cylinder right by a pole.
- The note ends with `as requested`, even if the automatic choice would have been the same.

### With `--by`
- Values are equal if they're spelled alike, but for outer spaces, including no-break ones. So `10` and `"10"` are one group, but `10.0` is another, and so is `desert` beside `Desert`.
- A CSV's heading matches by Unicode's rules for capitals or by Turkish ones, so `größe` finds `GRÖSSE` and `iklim` finds `İklim`. An accent may be typed as one character or two.
- A value or a break may have a sign or an exponent. They're compared to about 15 digits. `true`, `false` and anything beyond 1e308 aren't numbers.
- A feature is in view if the report doesn't count it out of view, even if shading covers it.
- Looks are given out in order to the groups in view, so a group may look different on a map of another region. A black-and-white photocopy tells each look from the others, from ungrouped features and from the sea.
- Grouped land lies over ungrouped land, and otherwise later over earlier. So a zone that's drawn across another feature's lake shades it, and only its own lakes stay unshaded.
- Coasts, the grid, routes, places and names stay legible on every fill. Where they cross shaded land, lines and dots get a white edge, and plain coasts are bolder. On a map with any shaded land, the grid is darker and the ellipses are hollow, since their tint would change a fill.
- An outline's coast is part of its land, so it's thin and solid, in the group's color. Only routes and coast lines get the group's line.
- A grouped line that's simplified to keep its pattern still counts as whole. It's simplified by feature, so a part that runs close beside an earlier part is left out too. Where it crosses itself at under about 30°, the later pass has a gap.
- A symbol or a wide line at the frame overlaps it, as a dot does, since half of one could pass for another.
- The key lists each group with something in view, or every range, with a sample of each kind of mark that it has in view. A range with nothing in view shows the kinds that the other ranges have in view, or just its fill if they have none. If no group is in view, the key is just its heading.
- `Other` or `No data` is only listed if ungrouped marks of a kind in the key are in view. It comes last, and is in italics, since a group may have the same name.
- The key goes below the map or to its right, whichever leaves the map larger. Its long names are set smaller, never cut.
- The report's lines for groups or ranges come straight after the totals, whether they're in view or not. `No group:` follows them if any feature has none.
