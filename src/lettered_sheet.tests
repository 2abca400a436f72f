// Reads back whole sheets, and checks where their text comes out in Arial.
import random
import ./features { Feature, Shape }
import ./page { Paper }
import ./printout { Printout }
import ./samples
import ./sheet { Request }
import ./sphere { Position }
import ./typeset

const shown = samples.region_at("-40,-20,40,20")

fn town(name: Str, lon: F64, lat: F64, value: Text? = none) -> Feature {
  Feature { name, shapes: [:place(Position { lon, lat })], value }
}

test "in a crowd, every name stands clear of dots, symbols and other names" (seed: u32) {
  var rng = random.new(seed)
  longest = [2, 6, 20][rng.below(3)]
  var given = List.filled_by(
    80,
    _ => town(
      typeset.any_word(edit rng, rng.between(1, longest)),
      F64(longest + 6) * rng.float(),
      8.0 * rng.float(),
      if rng.below(3) == 0 { "port" } else { none },
    ),
  )

  // The white behind a name is wider on a map with shaded land.
  given.push(Feature { shapes: [samples.land([(0, 0), (9, 0), (0, 9)])], value: "zone" })
  request = Request { keep: :area, region: shown }
  (made, paper) = if rng.below(2) == 0 {
    printout.grouped(given, request)
  } else {
    plain = sheet.compose(given, request)
    (plain, Printout(plain))
  }

  expect made.place_labels.labels.size >= 5
  expect made.place_labels.labels.size + made.place_labels.left_off == 80
  typeset.expect_clear_names(paper)
}

test "a name of any one letter, however wide, is beside its dot on either side" {
  some_letters = each(typeset.characters().chunks(30).list())
  lon = each(-39.0, 39.0)
  given = List.filled_by(
    some_letters.size,
    i => town("{some_letters[i]}".repeat(30), lon, 1.3 * F64(i) - 19.0),
  )

  made = sheet.compose(given, Request { keep: :area, region: shown, paper: :a3 })
  expect made.place_labels.left_off == 0
  typeset.expect_clear_names(Printout(made))
}

test "a title of any letters and any length is on the paper" (seed: u32, paper: Paper) {
  var rng = random.new(seed)
  region = samples.region_at(["world", "0,-30,10,30"][rng.below(2)])
  var made = sheet.compose([], Request { keep: :area, region, paper })
  for length in [10, 30, 50, 80, 300, 50_000] {
    made.title = typeset.any_word(edit rng, length)
    typeset.expect_title_on_paper(Printout(made))
  }
}

test "in any key, each name is at most half as far from its own samples as from another's" (
  seed: u32,
  paper: Paper,
) {
  var rng = random.new(seed)
  kinds: List<Shape> = [
    samples.land([(1, 1), (9, 1), (1, 9)]),
    samples.route([(1, 2), (9, 2)]),
    :coast(samples.path([(1, 3), (9, 3)])),
    samples.place(5, 5),
  ]
  has_ranges = rng.below(3) == 0
  longest = [3, 20, 100][rng.below(3)]
  values = List.filled_by(rng.between(3, 8), i => {
    some(if has_ranges { "{i}" } else { typeset.any_word(edit rng, rng.between(1, longest)) })
  })

  given = (values + [none]).map(value => Feature {
    shapes: List.filled_by(rng.between(1, 4), _ => kinds[rng.below(4)]),
    value,
  })

  region = samples.region_at(["world", "0,0,10,10", "0,0,10,14", "0,-30,10,30"][rng.below(4)])
  breaks = if has_ranges { "1,2,3,4,5,6" } else { "" }
  (_, printed) = printout.grouped(given, Request { keep: :area, region, paper }, breaks)
  typeset.expect_names_by_own_samples(printed)
}
