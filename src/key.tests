import ./clip { Point }
import ./features { Feature }
import ./ranges

const dot = Point { x: 0, y: 0 }
const land = Marks { land: [[dot]], coasts: [[dot]] }
const route = Marks { routes: [[dot]] }
const coast_line = Marks { coast_lines: [[dot]] }
const place = Marks { places: [dot] }
const hidden = Marks {}

fn key_for(given: [(Text?, Marks)], breaks: Str = "") -> Key {
  found = groups.sort(given.map(((value, _)) => Feature { shapes: [], value }), Grouping {
    field: "zone",
    breaks: ranges.parse(breaks),
  })

  make(found, given.map(((_, marks)) => Drawn { name: "", marks }))
}

fn Key.listing(self) -> List<(Text, Kinds)> { @entries.map(entry => (entry.name, entry.samples)) }

test "the key lists the groups in view, in order, with the kinds that each has there" {
  made = key_for([("B", hidden), ("C", hidden), ("A", route), ("B", place), ("B", land)])
  expect made.listing() == [("B", Kinds { land: true, place: true }), ("A", Kinds { route: true })]
  expect made.styles[2..] == [1, 0, 0].map(entry => made.entries[entry].style)
}

test "Other is only for the kinds that are in the key" {
  expect key_for([("A", place), (none, land), (none, route), (none, hidden)]).entries.size == 1
  expect key_for([("A", hidden), (none, land)]).entries.is_empty()
  made = key_for([(none, land), (none, coast_line), (none, place), ("A", route), ("B", place)])
  expect made.listing()[2..] == [("Other", Kinds { coast_line: true, place: true })]
  expect made.styles[..3].all(style => style is none)
}

test "an outline's coast is land, and not a line" {
  spit = Marks { coasts: [[dot]] }
  expect key_for([("A", spit), (none, route)]).listing() == [("A", Kinds { land: true })]
  expect key_for([("A", route), (none, land)]).listing() == [("A", Kinds { route: true })]
}

test "every range is listed, and one with nothing in view shows the others' kinds" {
  expect key_for([("60", hidden), ("20", place), (none, place), (none, land)], "10,50").listing()
    == [
      ("under 10", Kinds { place: true }),
      ("10 to under 50", Kinds { place: true }),
      ("50 or more", Kinds { place: true }),
      ("No data", Kinds { place: true }),
    ]
  expect key_for([("5", route), ("5", land), ("60", place), (none, coast_line)], "10,50").listing()
    == [
      ("under 10", Kinds { land: true, route: true }),
      ("10 to under 50", Kinds { land: true, route: true, place: true }),
      ("50 or more", Kinds { place: true }),
      ("No data", Kinds { coast_line: true }),
    ]
}

test "if no range has anything in view, each shows its fill" {
  expect key_for([("60", hidden), (none, place), (none, land)], "10").listing() == [
    ("under 10", Kinds { land: true }),
    ("10 or more", Kinds { land: true }),
    ("No data", Kinds { land: true }),
  ]
}
