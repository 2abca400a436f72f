fn expect_all_differ(given: [Style]) {
  for i, one in given {
    for other in given[..i] {
      expect one.palette.tint != other.palette.tint and one.palette.ink != other.palette.ink
      expect one.hatch.path != other.hatch.path and one.symbol.path != other.symbol.path
      expect (one.pen.dashes, one.pen.core_width) != (other.pen.dashes, other.pen.core_width)
    }
  }
}

// From 0 to 255, as a photocopier sees it.
fn gray(color: Str) -> Int {
  [red, green, blue] = [1, 3, 5].map(at => color[at..at + 2].parse_digits(16) else panic("a color"))
    else panic("three")
  (30 * red + 59 * green + 11 * blue) / 100
}

test "no two groups share a color, a hatch, a line or a symbol" {
  expect_all_differ(List.filled_by(most_groups, position => of_value(position)))
  count = each(2..=7)
  expect_all_differ(List.filled_by(count, position => of_range(position, count)))
}

test "in gray, every hatch stands out from its tint, and every ink from white" {
  palette = each(Palette.all)
  expect gray(palette.tint) - gray(palette.shade) >= 80 and gray(palette.ink) <= 110
}

test "ranges run from light to dark" {
  count = each(2..=7)
  for position in 1..count {
    (lower, higher) = (of_range(position - 1, count).palette, of_range(position, count).palette)
    expect gray(higher.tint) <= gray(lower.tint) - 12 and gray(higher.shade) < gray(lower.shade)
  }
}
