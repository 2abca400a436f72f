// Sorts features into groups by their values, and counts what became of each group.
import ./drawing { Drawn, Fate }
import ./features { Feature }
import ./ranges { Breaks }
import ./tally { Tally }

// With breaks, each range is a group. Otherwise each value is.
pub data Grouping { field: Text, breaks: Breaks? = none }

pub type Groups {
  pub readonly grouping: Grouping,
  pub readonly names: List<Text>,
  pub readonly of_feature: List<Int?>,  // For each feature, a position in `names`.
}
  claim every group in @of_feature {
    if group is some(at) { 0 <= at < @names.size }
  }

  claim @grouping.breaks is none
    or (@grouping.breaks is some(breaks) and @names.size == breaks.size + 1)

pub type Refusal = no_values | not_a_number(feature: Int, value: Text)

spec fn belongs(feature: Feature, group: Int?, names: [Text], breaks: Breaks?) -> Bool {
  value = feature.value else return group is none
  at = group else return false
  if breaks is some(given) {
    ranges.is_in_range(given, at, value)
  } else {
    0 <= at < names.size and names[at] == value
  }
}

spec fn all_differ(names: [Text]) -> Bool {
  every i in 0..names.size {
    every j in 0..i { names[i] != names[j] }
  }
}

pub fn sort(features: [Feature], grouping: Grouping) -> Groups {
  claim if grouping.breaks is none {
    succeeds == any feature in features { feature.value is not none }
  }

  claim if succeeds {
    identical(result.grouping, grouping) and result.of_feature.size == features.size
  }

  claim if succeeds {
    every i, feature in features {
      belongs(feature, result.of_feature[i], result.names, grouping.breaks)
    }
  }

  claim if succeeds and grouping.breaks is none { all_differ(result.names) }

  if features.all(feature => feature.value is none) { fail Refusal.no_values }
  match grouping.breaks {
    some(breaks) => Groups {
      grouping,
      names: ranges.names(breaks),
      of_feature: by_range(features, breaks),
    }
    none => by_value(features, grouping)
  }
}

fn by_range(features: [Feature], breaks: Breaks) -> List<Int?> {
  var of_feature = List<Int?>()
  for i, feature in features {
    of_feature.push(match feature.value {
      some(value) => ranges.find(breaks, value) else fail Refusal.not_a_number(i, value)
      none => none
    })
  }

  of_feature
}

fn by_value(features: [Feature], grouping: Grouping) -> Groups {
  proved require grouping.breaks is none
  claim identical(result.grouping, grouping) and result.of_feature.size == features.size
  claim every i, feature in features { belongs(feature, result.of_feature[i], result.names, none) }
  claim all_differ(result.names)

  var names = List<Text>(), positions = Map<Text, Int>(), of_feature = List<Int?>()
  for feature in features {
    invariant every name, at in positions { 0 <= at < names.size and names[at] == name }
    invariant every at, name in names { positions.get(name) == at }

    value = feature.value else {
      of_feature.push(none)
      continue
    }

    group = positions.get_or_insert(value, names.size)
    if group == names.size { names.push(value) }
    of_feature.push(group)
  }

  Groups { grouping, names, of_feature }
}

pub data Counts { of_group: List<Tally>, ungrouped: Tally }

spec fn number_in(groups: Groups, drawn: [Drawn], end: Int, group: Int?, fate: Fate) -> Int {
  range_list(0, end)
    .count(i => groups.of_feature.get(i) == some(group) and drawn.get(i)?.marks.fate() == fate)
}

// The tally is of just the group's features, among those before `end`.
spec fn is_tally_of(tally: Tally, groups: Groups, drawn: [Drawn], end: Int, group: Int?) -> Bool {
  tally.whole == number_in(groups, drawn, end, group, :whole)
    and tally.clipped == number_in(groups, drawn, end, group, :clipped)
    and tally.out_of_view == number_in(groups, drawn, end, group, :out_of_view)
}

// Rule 3: each feature is counted in its own group, or in none.
pub spec fn Counts.are_of(self, groups: Groups, drawn: [Drawn]) -> Bool {
  @of_group.size == groups.names.size
    and is_tally_of(@ungrouped, groups, drawn, drawn.size, none)
    and every group, tally in @of_group { is_tally_of(tally, groups, drawn, drawn.size, group) }
}

pub spec fn Counts.add_up_to(self, whole: Int, clipped: Int, out_of_view: Int) -> Bool {
  @of_group.sum(tally => tally.whole) + @ungrouped.whole == whole
    and @of_group.sum(tally => tally.clipped) + @ungrouped.clipped == clipped
    and @of_group.sum(tally => tally.out_of_view) + @ungrouped.out_of_view == out_of_view
}

pub fn Groups.count(self, drawn: [Drawn]) -> Counts {
  claim result.are_of(self, drawn)
  claim result.add_up_to(
    drawn.count(each => each.marks.fate() == :whole),
    drawn.count(each => each.marks.fate() == :clipped),
    drawn.count(each => each.marks.is_blank()),
  )

  var of_group = List.filled(@names.size, Tally {}), ungrouped = Tally {}
  for i, each in drawn {
    invariant every group, tally in of_group { is_tally_of(tally, self, drawn, i, group) }
    invariant of_group.sum(tally => tally.whole) + ungrouped.whole
      == drawn[..i].count(one => one.marks.fate() == :whole)
    invariant of_group.sum(tally => tally.clipped) + ungrouped.clipped
      == drawn[..i].count(one => one.marks.fate() == :clipped)
    invariant of_group.sum(tally => tally.out_of_view) + ungrouped.out_of_view
      == drawn[..i].count(one => one.marks.is_blank())

    match @of_feature[i] {
      some(group) => of_group[group].add(each.marks.fate())
      none => ungrouped.add(each.marks.fate())
    }
  }

  Counts { of_group, ungrouped }
}
