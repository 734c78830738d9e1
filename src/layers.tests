fn between(ends: (u8, u8)) -> Span {
  Span { start: min(ends.0, ends.1), end: max(ends.0, ends.1) }
}

test "a tick counts once for each span that has it" (layers: List<(u8, u8)>, ends: (u8, u8)) {
  spans = layers.map(between)
  within = between(ends)
  var ticks = 0
  for tick in within.start..within.end { ticks += spans.count(it => it.start <= tick < it.end) }
  expect Layers(spans).ticks_in(within) == ticks
}
