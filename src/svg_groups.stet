// Writes the marks of grouped features.
part of svg

// Which part of a group's style a path is drawn in.
type Paint = fill | coast | line | symbol

// How much wider than a line the white that's behind it is.
const halo = 36

// A plain coast that runs across hatching is edged in black, or a photocopy would lose it.
const bold_coast_width = 36

// Puts a path in its group's style if it has one, given the path's data as well.
fn painted(path: Html, data: Str, paint: Paint, style: Style?) -> Html {
  Style { palette, pen, symbol, .. } = style else return path
  match paint {
    :fill => "<g fill=\"url(#{palette.name})\">{path}</g>\n"
    :coast => "<g stroke=\"{palette.ink}\">{path}</g>\n"
    :line => {
      // The white behind it keeps any line that it runs along from showing between its dashes.
      core: Html = if pen.core_width == 0 {
        ""
      } else {
        """
          <path stroke="white" stroke-width="{pen.core_width}" stroke-dasharray="{pen.core_dashes}" pointer-events="none" d="{data}"/>
          """
      }

      """
        <g stroke="{palette.ink}" stroke-width="{pen.width}" stroke-dasharray="{pen.dashes}"><path stroke="white" stroke-width="{pen.width + halo}" stroke-dasharray="none" d="{data}"/>{path}{core}</g>

        """
    }
    :symbol => """
      <g fill="{if symbol.is_hollow { "white" } else { palette.ink }}" stroke="{palette.ink}" stroke-width="{styles.symbol_stroke}"><path stroke="white" stroke-width="{styles.symbol_stroke + halo}" d="{data}"/>{path}</g>

      """
  }
}

fn patterns(sheet: Sheet) -> Html {
  entries = sheet.grouped?.key.entries else return ""
  var tiles = List<Html>()
  for entry in entries {
    Style { palette, hatch, .. } = entry.style else continue
    size = styles.tile_size
    tiles.push("""
      <pattern id="{palette.name}" width="{size}" height="{size}" patternUnits="userSpaceOnUse"><rect width="{size}" height="{size}" fill="{palette.tint}"/><path fill="none" stroke="{palette.shade}" stroke-width="{hatch.width}" stroke-linecap="round" d="{hatch.path}"/></pattern>

      """)
  }

  "<defs>\n{tiles}</defs>\n"
}

// Clears the hatching from beside the grid, the ellipses and the marks that have no white of their
// own. It's clipped to the shaded land, so that everything else looks as it would without groups.
fn halos(sheet: Sheet, shaded_land: Str, grid: Str) -> Html {
  if shaded_land.is_empty() { return "" }
  var own_coasts = "", coasts = "", routes = "", places = ""
  for index, feature in sheet.features {
    marks = feature.marks
    if sheet.style_of(index) is not none {
      own_coasts.add(path_data(marks.coasts))
      continue
    }

    coasts.add(path_data(marks.coasts) + path_data(marks.coast_lines))
    routes.add(path_data(marks.routes))
    places.add(places_data(marks.places, none))
  }

  var paths = List<Html>()
  for (data, width) in [
    (grid[..], grid_width),
    (own_coasts[..], coast_width),
    (coasts[..], bold_coast_width),
    (routes[..], route_width),
    (places[..], dot_width),
  ] {
    if not data.is_empty() {
      paths.push("<path stroke-width=\"{width + halo}\" d=\"{data}\"/>\n")
    }
  }

  """
    <clipPath id="shaded-land"><path d="{shaded_land}"/></clipPath>
    <g id="halos" clip-path="url(#shaded-land)" fill="none" stroke="white" stroke-width="{Backdrop.hatched.ellipse_width + halo}" pointer-events="none">
    {paths}{sheet.ellipses.drawn.map(each => ellipse(each))}</g>
    <path id="bold-coasts" clip-path="url(#shaded-land)" fill="none" stroke="black" stroke-width="{bold_coast_width}" d="{coasts}"/>

    """
}
