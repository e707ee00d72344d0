import ./samples { floor_of, plain_plan, tune_of }

test "a chime stays on its shelf, then on a robot, and then at the hammer" {
  show = Show(floor_of(plain_plan), tune_of("C...", 6), [
    [:wait, :exchange(0), :drive(14), :wait, :exchange(27)],
    [],
  ])
  stays = stays_in(show).filter(stay => stay.pitch == :c)
  expect stays.map(stay => (stay.place, stay.first, stay.last))
    == [(Place.hung(0), 0, 1), (Place.carried(0), 2, 4), (Place.hung(27), 5, 48)]
  expect stays[1].path(show) == [0, 13, 14, 27]
}
