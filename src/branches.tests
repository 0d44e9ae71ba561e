import ./linkage
import ./samples { Sample, on_line }

test "an arm ends at the middle of its leaf, or of the bar below it" {
  expect lay_out(linkage.cluster(on_line([0, 10, 100]))) == [
    Bracket {
      height: 10,
      first: Arm { position: 500, foot: 0 },
      second: Arm { position: 1500, foot: 0 },
    },
    Bracket {
      height: 95,
      first: Arm { position: 1000, foot: 10 },
      second: Arm { position: 2500, foot: 0 },
    },
  ]
}

test "an arm reaches every leaf" (sample: Sample) {
  if sample.size == 1 { return }
  arms = lay_out(linkage.cluster(sample.distances())).flat_map(each => [each.first, each.second])
  for leaf in 0..sample.size {
    expect arms.has(Arm { position: leaf * 1000 + 500, foot: 0 })
  }
}

test "tied forks, one inside the other, share a bar" {
  [inner, outer] = lay_out(linkage.cluster(on_line([7, 7, 7]))) else panic("there are two forks")
  expect inner.height == outer.height
  expect inner.first.position < outer.first.position < inner.second.position < outer.second.position
}
