// Gives a style to each group that's in view, and lists them for the key.
part key_rules

import ./drawing { Drawn, Marks }
import ./groups { Grouping, Groups }
import ./styles { Scheme, Style }

// Kinds of mark. Routes and coast lines are both lines, but look different if they have no group.
pub data Kinds {
  land: Bool = false,
  route: Bool = false,
  coast_line: Bool = false,
  place: Bool = false,
}

pub fn Kinds.has_line(self) -> Bool { @route or @coast_line }

// An outline that's too thin to fill is still land.
fn kinds_in(marks: Marks) -> Kinds {
  Kinds {
    land: not marks.land.is_empty() or not marks.coasts.is_empty(),
    route: not marks.routes.is_empty(),
    coast_line: not marks.coast_lines.is_empty(),
    place: not marks.places.is_empty(),
  }
}

fn Kinds.add(edit self, more: Kinds) {
  @land = @land or more.land
  @route = @route or more.route
  @coast_line = @coast_line or more.coast_line
  @place = @place or more.place
}

// The entry for ungrouped features has no style.
pub data Entry { name: Text, style: Style?, samples: Kinds }

pub data Key {
  heading: Text,
  entries: List<Entry>,
  styles: List<Style?>,  // For each feature.
}

pub data TooManyGroups { in_view: Int }

pub fn make(groups: Groups, drawn: [Drawn]) -> Key {
  require groups.of_feature.size == drawn.size
  claim if groups.names.size <= 8 { succeeds }
  claim if succeeds { result.tells_truth(groups, drawn) }

  (of_group, ungrouped) = kinds_in_view(groups, drawn)
  in_view = of_group.count(kinds => kinds != Kinds {})
  if in_view > styles.most_groups { fail TooManyGroups { in_view } }

  Plan { scheme, samples: of_listed, other_name } = plan_for(groups.grouping, of_group)
  var entries = List<Entry>(), style_of_group = List<Style?>()
  for group, samples in of_listed {
    invariant style_of_group.size == group
    invariant every at, entry in entries {
      entry.style is some(style) and styles.is_at(style, at, scheme)
    }

    invariant every done in 0..group {
      of_listed[done] == Kinds {}
        or (style_of_group[done] is not none and any entry in entries {
          entry == Entry {
            name: groups.names[done],
            style: style_of_group[done],
            samples: of_listed[done],
          }
        })
    }

    if samples == Kinds {} {
      style_of_group.push(none)
      continue
    }

    style = scheme.style_at(entries.size)
    entries.push(Entry { name: groups.names[group], style, samples })
    style_of_group.push(style)
  }

  others = also_listed(ungrouped, entries)
  if others != Kinds {} {
    entries.push(Entry { name: other_name, style: none, samples: others })
  }

  Key {
    heading: groups.grouping.field,
    entries,
    styles: groups.of_feature.map(group => style_of_group[try group]),
  }
}

// All that differs between a key of values and a key of ranges.
data Plan {
  scheme: Scheme,
  samples: List<Kinds>,  // For each group. One that has none isn't listed.
  other_name: Text,      // For the entry of features that have no group.
}

fn plan_for(grouping: Grouping, in_view: [Kinds]) -> Plan {
  if grouping.breaks is none {
    return Plan { scheme: :values, samples: in_view, other_name: "Other" }
  }

  // Every range is listed, even one with nothing in view.
  for_empty_range = samples_for_empty_range(in_view)
  Plan {
    scheme: :ranges(in_view.size),
    samples: in_view.map(kinds => if kinds == Kinds {} { for_empty_range } else { kinds }),
    other_name: "No data",
  }
}

// Returns those of each group, and those of the features that have none.
fn kinds_in_view(groups: Groups, drawn: [Drawn]) -> (List<Kinds>, Kinds) {
  claim result.0.size == groups.names.size
  claim every i, each in drawn {
    if groups.of_feature.get(i) is some(some(group)) { shows(result.0[group], each.marks) }
  }

  var of_group = List.filled(groups.names.size, Kinds {}), ungrouped = Kinds {}
  for i, each in drawn {
    match groups.of_feature[i] {
      some(group) => of_group[group].add(kinds_in(each.marks))
      none => ungrouped.add(kinds_in(each.marks))
    }
  }

  (of_group, ungrouped)
}

// Returns the kinds that the other ranges have in view, or just a fill if they have none.
fn samples_for_empty_range(of_range: [Kinds]) -> Kinds {
  var in_view = Kinds {}
  for kinds in of_range { in_view.add(kinds) }
  if in_view == Kinds {} { Kinds { land: true } } else { in_view }
}

fn kinds_listed(entries: [Entry]) -> Kinds {
  var listed = Kinds {}
  for entry in entries { listed.add(entry.samples) }
  listed
}

// Returns those of these kinds that some entry has a sample of.
fn also_listed(kinds: Kinds, entries: [Entry]) -> Kinds {
  listed = kinds_listed(entries)
  Kinds {
    land: kinds.land and listed.land,
    route: kinds.route and listed.has_line(),
    coast_line: kinds.coast_line and listed.has_line(),
    place: kinds.place and listed.place,
  }
}
