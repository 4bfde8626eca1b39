fn picture(pace: Pace) -> List<Text> {
  [true, false].map(is_left => pace.track(is_left).map(paw => paw?.label else "..").join(" "))
}

test "each gait has its own pattern" {
  expect picture(Pace { gait: :walk, stride: :medium }) == ["LH LF .. ..", ".. .. RH RF"]
  expect picture(Pace { gait: :trot, stride: :short })
    == [".. LH .. .. LF .. ..", ".. .. RF .. .. RH .."]
  expect picture(Pace { gait: :bound, stride: :long })
    == [".. .. .. .. LF .. .. LH .. .. .. ..", ".. .. .. .. RF .. .. RH .. .. .. .."]
}

test "the medium strides are the ones that README.md draws" {
  expect picture(Pace { gait: :trot, stride: :medium })
    == [".. LH .. .. .. LF .. ..", ".. .. RF .. .. .. RH .."]
  expect picture(Pace { gait: :bound, stride: :medium })
    == [".. .. .. .. LF .. LH .. .. .. ..", ".. .. .. .. RF .. RH .. .. .. .."]
}

test "no two paces leave the same marks, so a trail can be read" {
  one = Pace { gait: each(Gait.all), stride: each(Stride.all) }
  other = Pace { gait: each(Gait.all), stride: each(Stride.all) }
  is_same = Paw.all.all(paw => {
    Paw.all.any(twin => twin.is_left == paw.is_left and one.place_of(paw) == other.place_of(twin))
  })

  expect is_same == (one == other)
}

test "the stride stops at its ends" {
  expect Stride.short.longer().longer().longer() == :long
  expect Stride.long.shorter() == :medium and Stride.short.shorter() == :short
}
