import ./samples { floor_of, plain_plan, tune_of }

// The first robot waits, and then takes three ticks to bring C to the hammer.
fn deliver_c(wait: Size) -> List<Order> {
  List.filled(wait, Order.wait) + [Order.exchange(0), Order.drive(14), Order.exchange(27)]
}

fn show_of(orders: [List<Order>]) -> Show { Show(floor_of(plain_plan), tune_of("CD.C", 6), orders) }

test "a chime that arrives on the beat rings, but only for its own notes" {
  show = show_of([deliver_c(21), []])
  expect show.cues == [[:ring(:c, 27)], [:clunk(:d)], [], [:ring(:c, 27)]]
  expect (show.clunk_count(), show.tiles_driven(), show.last_tick()) == (1, 1, 48)
}

test "a chime that's one tick late is a clunk" {
  expect show_of([deliver_c(22), []]).cues == [[:clunk(:c)], [:clunk(:d)], [], [:ring(:c, 27)]]
}

test "a swung note rings if its chime is there by the late beat, and not a tick after" {
  tune = Tune { ..tune_of(".C..", 6), is_swung: true }
  (wait, clunks) = each((29, 0), (30, 1))
  expect Show(floor_of(plain_plan), tune, [deliver_c(wait), []]).clunk_count() == clunks
}

test "orders that would cause a crash halt the robots for good" {
  show = show_of([deliver_c(0), [:wait, :drive(14), :wait, :drive(16)]])
  expect show.scenes.all(scene => scene.robots == [13, 15])
  expect show.clunk_count() == 3
}

test "the show goes on until the last robot has finished" {
  expect show_of([deliver_c(60), []]).last_tick() == 63
}

test "each note of a chord rings or clunks by itself" {
  show = Show(floor_of(plain_plan), tune_of("(CEG)...", 6), [deliver_c(0), []])
  expect show.cues[0] == [:clunk(:g), :clunk(:e), :ring(:c, 27)] and show.clunk_count() == 2
  expect show.clunks() == [Note { beat: 0, pitch: :g }, Note { beat: 0, pitch: :e }]
}
