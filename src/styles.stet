// How each group looks. Fills, lines and symbols differ in shape as well as in color, for the sake
// of photocopies. Sizes are in dots.

pub const most_groups = 8

pub data Style { palette: Palette, hatch: Hatch, pen: Pen, symbol: Symbol }

// Land is `tint`, hatched in `shade`. Its coast, and the group's lines and symbols, are in `ink`.
// The numbered ones are for ranges. None is the blue of the sea or the red of a plain route.
pub table Palette | tint: Str | shade: Str | ink: Str {
  orange          | "#fbcf94" | "#b86a14"  | "#8f4a00"
  green           | "#b5e0a8" | "#3d8c45"  | "#17632b"
  purple          | "#dcc6ee" | "#8a58b5"  | "#62278f"
  teal            | "#8fdacd" | "#1a857d"  | "#005f5c"
  pink            | "#f9c0d8" | "#c44b8c"  | "#a3126b"
  blue            | "#b0c0f5" | "#4d69c7"  | "#1c44b0"
  yellow          | "#e8e070" | "#857d14"  | "#595400"
  gray            | "#cccccc" | "#707070"  | "#1a1a1a"
  range_1         | "#fbd5dc" | "#c4608e"  | "#b83d7a"
  range_2         | "#f6c0d4" | "#b5528f"  | "#a12c7d"
  range_3         | "#eaadd0" | "#a1468e"  | "#87207d"
  range_4         | "#d99ccc" | "#8a3b8a"  | "#6b1a7a"
  range_5         | "#c48cc6" | "#703183"  | "#4f1670"
  range_6         | "#ab7fbf" | "#572875"  | "#33125e"
  range_7         | "#9173b5" | "#3d2063"  | "#170b3d"
}

pub const tile_size = 160

// Each is a path in one tile. Strokes run on past its edges, so that they join the next tile's.
pub table Hatch | path: Str                                  | width: Int {
  dots          | "M40 40h0M120 120h0"                       | 38
  rising        | "M-80 80L80-80M0 160L160 0M80 240L240 80"  | 16
  level         | "M0 80H160"                                | 26
  falling       | "M-80 80L80 240M0 0L160 160M80-80L240 80"  | 22
  upright       | "M80 0V160"                                | 36
  diamonds      | "M0 0L160 160M0 160L160 0"                 | 18
  squares       | "M0 80H160M80 0V160"                       | 30
  rings         | "M40 80a40 40 0 0 0 80 0a40 40 0 0 0-80 0" | 16
}

// A white core, if it has any width, runs down the middle of the line. A dash is rounded, so it's
// longer than its number by the line's width.
pub table Pen   | width: Int | dashes: Str           | core_width: Int | core_dashes: Str {
  dashed        | 60         | "220 170"             | 0               | "none"
  double        | 100        | "none"                | 44              | "none"
  dotted        | 80         | "1 140"               | 0               | "none"
  dash_dot      | 55         | "1 130 300 130"       | 0               | "none"
  railway       | 110        | "none"                | 60              | "110 260"
  heavy         | 100        | "none"                | 0               | "none"
  dash_two_dots | 45         | "1 100 1 100 300 100" | 0               | "none"
  beaded        | 125        | "1 150"               | 65              | "1 150"
}

// No part of a symbol is farther than this from its place, across or down the page.
pub const symbol_reach = 170
pub const symbol_stroke = 36

// Each is a path from the place itself.
pub table Symbol | path: Str                           | is_hollow: Bool {
  triangle       | "m0-140l125 215h-250z"              | false
  square         | "m-95-95h190v190h-190z"             | true
  star           | "m0-150l34 104h109l-88 64l33 103l-88-63l-88 63l33-103l-88-64h109z" | false
  ring           | "m-110 0a110 110 0 0 0 220 0a110 110 0 0 0-220 0z" | true
  plus           | "m-20-130h40v110h110v40h-110v110h-40v-110h-110v-40h110z" | false
  diamond        | "m0-145l130 145l-130 145l-130-145z" | true
  bow_tie        | "m-125-100l250 200v-200l-250 200z"  | false
  wedge          | "m0 145l130-220h-260z"              | true
}

const most_ranges = 7

// Groups are either equal values, or one of `count` ranges.
pub type Scheme = values | ranges(count: Int)

pub spec fn is_at(style: Style, position: Int, scheme: Scheme) -> Bool {
  Int(style.pen) == position and Int(style.symbol) == position and match scheme {
    :values => Int(style.hatch) == position and Int(style.palette) == position
    :ranges(count) => count >= 2
      and Int(style.hatch) == position * 6 / (count - 1)
      and Int(style.palette) == Int(style.hatch) + 8
  }
}

pub fn Scheme.style_at(self, position: Int) -> Style {
  claim is_at(result, position, self)

  match self {
    :values => of_value(position)
    :ranges(count) => of_range(position, count)
  }
}

fn of_value(position: Int) -> Style {
  require 0 <= position < most_groups
  claim is_at(result, position, :values)

  Style {
    palette: Palette.all[position],
    hatch: Hatch.all[position],
    pen: Pen.all[position],
    symbol: Symbol.all[position],
  }
}

// However few ranges there are, their fills are spread from the lightest to the darkest.
fn of_range(position: Int, count: Int) -> Style {
  require 0 <= position < count and 2 <= count <= most_ranges
  claim is_at(result, position, :ranges(count))

  step = position * (most_ranges - 1) / (count - 1)
  Style { ..of_value(position), palette: Palette.all[most_groups + step], hatch: Hatch.all[step] }
}
