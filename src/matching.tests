import vectors { vec2, vec3 }

fn sized(shares: [F64]) -> List<Traits> {
  shares.map(share => Traits { color: vec3(0.5, 0.0, 0.0), share, place: vec2(0.5, 0.5) })
}

test "a region that joins into another gives no piece of itself to a leftover" {
  traits = Both { from: sized([0.1, 0.5]), to: sized([0.4, 0.01]) }
  expect whole_for(1, :to, traits, [Link { from: 1, to: 0 }]) == 1
  expect whole_for(1, :to, traits, [Link { from: 0, to: 0 }, Link { from: 1, to: 0 }]) is none
}
