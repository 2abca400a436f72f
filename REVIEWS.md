# Reviews

## 2027-01-07, at ca0f4f5
### Bug: `--by` only ignores the case of A to Z in a CSV's heading
towns.csv:

    name,lat,lon,État
    Lyon,45.8,4.8,France

paris.geojson:

    {"type":"Feature","properties":{"état":"France"},"geometry":{"type":"Point","coordinates":[2.3,48.9]}}

Run `tmp/main paris.geojson towns.csv --keep area --by état -o map.svg`.

- **The right answer** is `Group "France": 2 features`, since README.md says that `--by` takes "the
  CSV column with that heading in any case". With `Etat` and `etat`, that's what it gives.
- **What it did:** it exits 0 with `Group "France": 1 feature` and `No group: 1 feature`, and the
  key shows Lyon as `Other`. With towns.csv alone, it exits 2 with `no feature has a value for
  "état"`. So does `--by климат` for the heading `Климат`.

### For the owner to decide
Each of these follows the written rules, or falls between them, but could mislead a class.
1. **A zone that's over half the globe is shaded inside out, with no warning.** An `Ocean` polygon
   with Africa as a hole shades Africa and Antarctica as `Ocean`, and is "drawn whole". A belt from
   40°S to 40°N with a corner every 10° shades the two caps. So does a tropical belt that's given
   as a shore and a hole. README.md names these limits, but the report doesn't.
2. **A named azimuthal map's scale may be true nowhere in the region** (NOTES.md's open question).
   `--projection stereographic --region -180,0,180,30` is true only at the pole, so lengths in the
   region are 1.3 to 2 times what the bar says. Even a region as small as `20,69,31,71.2` is centered
   on the pole. And `-180,0,180,29` is refused as beyond the horizon, though the first map holds it.
3. **One group's route can hide another's entirely.** If two airlines fly `[[0,51],[-74,41]]`,
   `--by` shows only the later one's line. Both are in the key, and both are "drawn whole".
4. **A GeoJSON name that's a number is dropped.** A place with `"name": 7` has no label, and the
   report doesn't count it among the names that were left off.
5. **Two groups can have names that look the same.** `a b` with one space and with two, or `é` as
   one character and as two, are separate groups that read alike in the key and the report.
6. **A map of towns still lists plain land under `No data`** if none of the towns is in view, since
   the empty ranges then show fills.
7. **A lone place at 87°N on `--projection mercator` gives an empty map** and exits 0, since its 5°
   of surroundings reach below 85°. It's counted out of view. Two places at 87°N are refused.

### What I tried, with nothing else found
- 48,000 random regions on named projections, many at the poles, the equator, the horizon or the
  date line. I checked the refusals, the scale's ratio, places, routes and the fill of triangles and
  bands against formulas of my own.
- 30,000 fitted maps, for panics, lost features, wrong refusals and missing grid labels or ellipses.
- 3,000 regions, most with keys: naming the automatic choice gives the same SVG but for the note,
  the ellipses keep area or shape, and the frame is at least 4 cm. I looked at 18 sheets by eye.
- About 85 odd files and options, with quotes, decimal commas, byte-order marks, control characters,
  `NaN`, repeated headings, and files that are cut short or joined together.
- `-o` onto an input by a soft or hard link, a full disk, the same file twice, and the program piped
  into itself. A refused map leaves the old file alone.
- 200,000 places, 20,000 long routes, 1,799 bands and 78,400 lakes, on seven extreme views. The
  slowest took 3.3 s.
