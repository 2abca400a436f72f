# Reviews

## 2027-01-07, at ca0f4f5
### Bug: `--by` only ignores the case of A to Z in a CSV's heading
towns.csv:

    name,lat,lon,État
    Lyon,45.8,4.8,France

paris.geojson:

    {"type":"Feature","properties":{"état":"France"},"geometry":{"type":"Point","coordinates":[2.3,48.9]}}

Run `tmp/main paris.geojson towns.csv --keep area --by état -o map.svg`.

- **The right answer** is `Group "France": 2 features`, since README.md says that `--by` takes "the
  CSV column with that heading in any case". With `Etat` and `etat`, that's what it gives.
- **What it did:** it exits 0 with `Group "France": 1 feature` and `No group: 1 feature`, and the
  key shows Lyon as `Other`. With towns.csv alone, it exits 2 with `no feature has a value for
  "état"`. So does `--by климат` for the heading `Климат`.

### For the owner to decide
Each of these follows the written rules, or falls between them, but could mislead a class.
1. **A zone that's over half the globe is shaded inside out, with no warning.** An `Ocean` polygon
   with Africa as a hole shades Africa and Antarctica as `Ocean`, and is "drawn whole". A belt from
   40°S to 40°N with a corner every 10° shades the two caps. So does a tropical belt that's given
   as a shore and a hole. README.md names these limits, but the report doesn't.
2. **A named azimuthal map's scale may be true nowhere in the region** (NOTES.md's open question).
   `--projection stereographic --region -180,0,180,30` is true only at the pole, so lengths in the
   region are 1.3 to 2 times what the bar says. Even a region as small as `20,69,31,71.2` is centered
   on the pole. And `-180,0,180,29` is refused as beyond the horizon, though the first map holds it.
3. **One group's route can hide another's entirely.** If two airlines fly `[[0,51],[-74,41]]`,
   `--by` shows only the later one's line. Both are in the key, and both are "drawn whole".
4. **A GeoJSON name that's a number is dropped.** A place with `"name": 7` has no label, and the
   report doesn't count it among the names that were left off.
5. **Two groups can have names that look the same.** `a b` with one space and with two, or `é` as
   one character and as two, are separate groups that read alike in the key and the report.
6. **A map of towns still lists plain land under `No data`** if none of the towns is in view, since
   the empty ranges then show fills.
7. **A lone place at 87°N on `--projection mercator` gives an empty map** and exits 0, since its 5°
   of surroundings reach below 85°. It's counted out of view. Two places at 87°N are refused.

### What I tried, with nothing else found
- 48,000 random regions on named projections, many at the poles, the equator, the horizon or the
  date line. I checked the refusals, the scale's ratio, places, routes and the fill of triangles and
  bands against formulas of my own.
- 30,000 fitted maps, for panics, lost features, wrong refusals and missing grid labels or ellipses.
- 3,000 regions, most with keys: naming the automatic choice gives the same SVG but for the note,
  the ellipses keep area or shape, and the frame is at least 4 cm. I looked at 18 sheets by eye.
- About 85 odd files and options, with quotes, decimal commas, byte-order marks, control characters,
  `NaN`, repeated headings, and files that are cut short or joined together.
- `-o` onto an input by a soft or hard link, a full disk, the same file twice, and the program piped
  into itself. A refused map leaves the old file alone.
- 200,000 places, 20,000 long routes, 1,799 bands and 78,400 lakes, on seven extreme views. The
  slowest took 3.3 s.

## 2027-01-07, a second review, at 48f2c00
The sheets were drawn by Chromium, with Liberation Sans, whose letters are as wide as Arial's.

### Bug 1: a group's dashed route comes out solid if it returns close to the way it went
trip.geojson has a flight from Madrid to Buenos Aires, which comes home from the city's other airport:

    {"type":"FeatureCollection","features":[
    {"type":"Feature","properties":{"airline":"Iberia"},"geometry":{"type":"LineString","coordinates":[[-3.57,40.49],[-58.54,-34.82],[-58.42,-34.56],[-3.57,40.49]]}},
    {"type":"Feature","properties":{},"geometry":{"type":"LineString","coordinates":[[-0.45,51.47],[18.6,-33.97]]}}]}

Run `tmp/main trip.geojson --keep area --region world --by airline -o map.svg`, and look at the map.

- **The right answer** is a dashed line, like Iberia's sample. Rule 8 in NOTES.md says that every
  piece "looks like its own group's sample and no other's", and a photocopy has to tell it from
  ungrouped features. README.md only excuses pieces under about 3 mm.
- **What it did:** the route is solid for its whole length, about 9 cm. In gray it matches the key's
  `Other`, and only its color is right. Three of the six such trips that I tried lost their dashes,
  such as `[[-0.45,51.47],[-73.78,40.64],[-0.19,51.15]]`.
- A round trip with a stop on just one leg changes pattern too: a dash-dot line came out dashed. So
  does a river that's twice as long as its valley, with bends under 1 mm apart on the page: a dotted
  line came out solid.

### Bug 2: a name in Cyrillic capitals hides its own place, and a title in them runs off the paper
towns.csv:

    name,lat,lon,kind
    ЮЖНО-САХАЛИНСК,46.96,142.73,port
    КОМСОМОЛЬСК-НА-АМУРЕ,50.55,137.01,town

Run `tmp/main towns.csv --keep area -o map.svg`, and again with `--by kind`.

- **The right answer** is each name beside its dot or symbol, as it is for `KOMSOMOLSK-NA-AMURE`.
  NOTES.md says that places stay legible and "names keep clear of symbols".
- **What it did:** both names are printed over their dots, so the map doesn't show where either town
  is, though both are "drawn whole". With `--by kind`, the name wipes out one side of the square.
- **The title:** with `examples/land.geojson --keep area --region world --title "ПОЛИТИЧЕСКАЯ КАРТА
  МИРА: ВАЖНЕЙШИЕ МОРСКИЕ И ВОЗДУШНЫЕ МАРШРУТЫ В 2026 ГОДУ"`, it's 300 mm wide on 297 mm paper, and its
  first and last letters are cut. It should shrink to fit the page, as long titles are meant to.

### For the owner to decide
These go on from the seven above.

8. **A zone inside a later zone is shaded as the later one.** With a box from 30,0 to 40,10 and then
   one from 20,-20 to 70,30, only the first one's outline shows. It's "drawn whole", and the key has
   its fill, which is nowhere on the map. NOTES.md allows this, but nothing tells the user.
9. **A parallel or a band that's written a little differently is lost, with no warning.** From
   -179.99 to 179.99, either one is a sliver under the world map's frame, and counts as clipped.
   `[[-180,23.5],[0,23.5],[180,23.5]]` goes over the pole, as three upright lines.
10. **In a key of two columns, a name can be nearer to another group's sample than to its own.** If
    some groups are land and some are routes, a fill is about 19 mm from its own name, and as little
    as 5 mm from the name in the column before.
11. **Places can go unnamed without a word.** That happens if a CSV's column is `City` or `title`, or
    if a GeoJSON feature has `"name": ""` beside a `NAME`.

### What I tried, with nothing else found
- 30,000 maps of concave outlines, many with a lake, on automatic projections. They were from 2 km to
  160° across, often on a pole, the date line or whole degrees. I checked the fill at up to 60 places
  on each against my own formulas, and that no place in the region was lost.
- About 120 more odd files and options: other separators, short rows, blank and repeated headings,
  odd numbers, repeated keys, one collection inside another, and regions of almost no size.
- 16 large inputs of other shapes, such as a grouped line of a million corners, 400,000 groups, 16,000
  columns and a 4 MB name. The slowest took 2.1 s.
