import ./helpers { peak }

fn ring_at(due: F64, pan: F64) -> Sound {
  Sound { voice: :ring, frequency: 587.3, pan, due, damps_others: false }
}

test "a note begins on its sample, leans to its side, and leaves an echo that ends" {
  var mixer = Mixer([ring_at(1.0, -0.5)])
  Stereo { left, right } = mixer.mix(0, 6 * rate)
  expect peak(left[..rate]) == 0.0 and peak(left[rate..rate + 5]) > 0.001

  // At half way to the left, that ear has 1 + √2 times as much as the other, until their echoes
  // differ.
  expect (F64(left[rate + 1]) / F64(right[rate + 1])).is_near(2.414, 0.01)
  for ear in [left, right] {
    expect 1e-4 < peak(ear[3 * rate..]) < 0.01 and peak(ear[frames_in(5.4)..]) == 0.0
  }
}

test "the mix is the same wherever it's cut" {
  var mixer = Mixer([ring_at(0.0, 0.3), ring_at(0.5, -0.2)])
  whole = mixer.mix(0, rate)
  cut = each(1, rate / 2, rate / 2 + 7)
  (first, rest) = (mixer.mix(0, cut), mixer.mix(cut, rate))
  expect first.left + rest.left == whole.left and first.right + rest.right == whole.right
}
