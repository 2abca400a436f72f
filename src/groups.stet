// Sorts features into groups by their values, and counts what became of each group.
import ./drawing { Drawn, Tally }
import ./features { Feature }
import ./ranges { Breaks }

// With breaks, each range is a group. Otherwise each value is.
pub data Grouping { field: Text, breaks: Breaks? = none }

pub type Groups {
  pub readonly grouping: Grouping,
  pub readonly names: List<Text>,
  pub readonly of_feature: List<Int?>,  // For each feature, a position in `names`.
}
  claim every group in @of_feature {
    if group is some(at) { 0 <= at < @names.size }
  }

pub type Refusal = no_values | not_a_number(feature: Int, value: Text)

pub fn sort(features: [Feature], grouping: Grouping) -> Groups {
  claim if succeeds { result.of_feature.size == features.size }

  if features.all(feature => feature.value is none) { fail Refusal.no_values }
  match grouping.breaks {
    some(breaks) => Groups {
      grouping,
      names: ranges.names(breaks),
      of_feature: by_range(features, breaks),
    }
    none => by_value(features, grouping)
  }
}

fn by_range(features: [Feature], breaks: Breaks) -> List<Int?> {
  var of_feature = List<Int?>()
  for i, feature in features {
    of_feature.push(match feature.value {
      some(value) => ranges.find(breaks, value) else fail Refusal.not_a_number(i, value)
      none => none
    })
  }

  of_feature
}

fn by_value(features: [Feature], grouping: Grouping) -> Groups {
  claim result.of_feature.size == features.size

  var names = List<Text>(), positions = Map<Text, Int>(), of_feature = List<Int?>()
  for feature in features {
    value = feature.value else {
      of_feature.push(none)
      continue
    }

    group = positions.get_or_insert(value, names.size)
    if group == names.size { names.push(value) }
    of_feature.push(group)
  }

  Groups { grouping, names, of_feature }
}

pub data Counts { of_group: List<Tally>, ungrouped: Tally }

pub fn Groups.count(self, drawn: [Drawn]) -> Counts {
  var of_group = List.filled(@names.size, Tally {}), ungrouped = Tally {}
  for i, each in drawn {
    match @of_feature[i] {
      some(group) => of_group[group].add(each.marks.fate())
      none => ungrouped.add(each.marks.fate())
    }
  }

  Counts { of_group, ungrouped }
}
