import ./helpers { span }

fn of_steps(steps: [(Kind, Tick, Tick)]) -> Concordance {
  var concordance = Concordance()
  for (kind, first, second) in steps { concordance.add(Step { kind, first, second }) }
  concordance
}

test "steps that continue each other make one passage" {
  concordance = of_steps([
    (:paired, 2, 2),
    (:missing, 0, 0),
    (:paired, 3, 3),
    (:missing, 1, 0),
    (:missing, 2, 0),
    (:missing, 0, 4),
    (:unsure, 2, 1),
    (:unsure, 2, 1),
  ])
  expect concordance.passages.map(passage => (passage.first.size(), passage.second.size()))
    == [(5, 5), (3, 0), (0, 4), (2, 1), (2, 1)]
}

test "a span across a cut is carried only where both parts have it" {
  concordance = of_steps([(:paired, 8, 8), (:missing, 4, 0), (:paired, 8, 8), (:unsure, 8, 4)])
  pieces = concordance.carry(span(6, 22))
  expect pieces.map(piece => piece.source) == [span(6, 8), span(8, 12), span(12, 20), span(20, 22)]
  expect pieces.map(piece => piece.target) == [span(6, 8), none, span(8, 16), none]
}
