fn track_of(keys: [(Int, F64)], repeats: Bool = false) -> Track {
  Track { effect: :rotate, keys: keys.map(((time, x)) => Key { time, x }), repeats }
}

test "a track waits for its first key, slides or jumps between keys, and stays at its last" {
  track = track_of([(100, 2.0), (200, 4.0), (200, -1.0), (300, 0.0)])
  expect [0, 150, 200, 250, 999].map(time => track.at(time).x) == [2.0, 3.0, -1.0, -0.5, 0.0]
}

test "a track that repeats starts again after its last key" {
  expect track_of([(0, 0.0), (100, 8.0)], repeats: true).at(325).x == 2.0
}

test "a line grows from its start" {
  (from, to) = (Point { x: 10, y: 0 }, Point { x: 20, y: 100 })
  line = Line { from, to, span: Span { from: 100, until: 200 }, paint: Paint {} }
  expect line.outline_at(125) == "M10 0L12.5 25"
  expect line.outline_at(900) == "M10 0L20 100"
}
