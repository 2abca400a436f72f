import ./samples { chosen_view_at, feature, place, route }

test "the summary counts each feature once" {
  features = [
    feature([place(0, 0), place(1, 1)]),
    feature([]),
    feature([route([(0, 0), (90, 0)])]),
    feature([place(90, 0)]),
  ]
  expect of(drawing.draw_all(chosen_view_at("-40,-20,40,20"), features)).summary()
    == "4 features: 1 drawn whole, 1 clipped, 2 out of view"
}
