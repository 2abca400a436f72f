fn valued(values: [Text?]) -> List<Feature> { values.map(value => Feature { shapes: [], value }) }

test "equal values form one group, in order of first appearance" {
  found = sort(valued(["b", none, "a", "b", "B", "10", "10.0"]), Grouping { field: "zone" })
  expect found.names == ["b", "a", "B", "10", "10.0"]
  expect found.of_feature == [0, none, 1, 0, 2, 3, 4]
}

test "some feature has to have a value" {
  expect sort(valued(List.filled(each(0..3), none)), Grouping { field: "zone" }) fails :no_values
}

test "every range is a group, even an empty one, and a value has to be a number" {
  grouping = Grouping { field: "people", breaks: ranges.parse("10,50") }
  found = sort(valued(["50", none, "9.99"]), grouping)
  expect found.names.size == 3 and found.of_feature == [2, none, 0]
  expect sort(valued([none, "1", "many"]), grouping) fails :not_a_number(2, "many")
}
