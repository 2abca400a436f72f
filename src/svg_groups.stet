// Writes the marks of grouped features.
part of svg

// A halo is the white that's behind a line or a symbol, and is this much wider.
const halo_margin = 36

// A plain coast that runs across hatching is edged in black, or a photocopy would lose it.
const bold_coast_width = 36

// Writes a path, in its group's style if it has one.
fn painted(path: MarkPath) -> Html {
  element = path.element()
  Style { palette, pen, symbol, .. } = path.style else return element
  match path.mark {
    :land => "<g fill=\"url(#{palette.name})\">{element}</g>\n"
    :coast => "<g stroke=\"{palette.ink}\">{element}</g>\n"
    :route | :coast_line => {
      // The white behind it keeps any line that it runs along from showing between its dashes.
      core: Html = if pen.core_width == 0 {
        ""
      } else {
        """
          <path stroke="white" stroke-width="{pen.core_width}" stroke-dasharray="{pen.core_dashes}" pointer-events="none" d="{path.data}"/>
          """
      }

      """
        <g stroke="{palette.ink}" stroke-width="{pen.width}" stroke-dasharray="{pen.dashes}"><path stroke="white" stroke-width="{pen.width + halo_margin}" stroke-dasharray="none" d="{path.data}"/>{element}{core}</g>

        """
    }
    :place => """
      <g fill="{if symbol.is_hollow { "white" } else { palette.ink }}" stroke="{palette.ink}" stroke-width="{styles.symbol_stroke}"><path stroke="white" stroke-width="{styles.symbol_stroke + halo_margin}" d="{path.data}"/>{element}</g>

      """
  }
}

fn patterns(sheet: Sheet) -> Html {
  entries = sheet.grouped?.key.entries else return ""
  var tiles = List<Html>()
  for entry in entries {
    Style { palette, hatch, .. } = entry.style else continue
    size = styles.tile_size
    tiles.push("""
      <pattern id="{palette.name}" width="{size}" height="{size}" patternUnits="userSpaceOnUse"><rect width="{size}" height="{size}" fill="{palette.tint}"/><path fill="none" stroke="{palette.shade}" stroke-width="{hatch.width}" stroke-linecap="round" d="{hatch.path}"/></pattern>

      """)
  }

  "<defs>\n{tiles}</defs>\n"
}

// Clears the hatching from beside the grid, the ellipses and the marks that have no white of their
// own. It's clipped to the shaded land, so that everything else looks as it would without groups.
fn halos(sheet: Sheet, features: Parted, shaded_land: Str, grid: Str) -> Html {
  if shaded_land.is_empty() { return "" }
  bold_coasts = joined_data(sheet, :coast, features.plain)
  behind: List<Html> = [
    halo_behind(grid, grid_width),
    halo_of(sheet, :coast, features.grouped),
    halo_behind(bold_coasts, bold_coast_width),
    halo_of(sheet, :route, features.plain),
    halo_of(sheet, :place, features.plain),
  ]

  """
    <clipPath id="shaded-land"><path d="{shaded_land}"/></clipPath>
    <g id="halos" clip-path="url(#shaded-land)" fill="none" stroke="white" stroke-width="{Backdrop.hatched.ellipse_width + halo_margin}" pointer-events="none">
    {behind}{sheet.ellipses.drawn.map(each => ellipse(each))}</g>
    <path id="bold-coasts" clip-path="url(#shaded-land)" fill="none" stroke="black" stroke-width="{bold_coast_width}" d="{bold_coasts}"/>

    """
}

fn halo_of(sheet: Sheet, mark: Mark, indexes: [Int]) -> Html {
  halo_behind(joined_data(sheet, mark, indexes), mark.width)
}

fn halo_behind(data: Str, width: Int) -> Html {
  if data.is_empty() {
    ""
  } else {
    "<path stroke-width=\"{width + halo_margin}\" d=\"{data}\"/>\n"
  }
}
