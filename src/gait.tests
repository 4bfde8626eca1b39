fn picture(pace: Pace) -> List<Text> {
  [true, false].map(is_left => pace.track(is_left).map(paw => paw?.label else "..").join(" "))
}

test "each gait has its own pattern" {
  expect picture(Pace { gait: :walk, length: :medium }) == ["LH LF .. ..", ".. .. RH RF"]
  expect picture(Pace { gait: :trot, length: :short })
    == [".. LH .. .. LF .. ..", ".. .. RF .. .. RH .."]
  expect picture(Pace { gait: :bound, length: :long })
    == [".. .. .. .. LF .. .. LH .. .. .. ..", ".. .. .. .. RF .. .. RH .. .. .. .."]
}

test "the medium strides are the ones that README.md draws" {
  expect picture(Pace { gait: :trot, length: :medium })
    == [".. LH .. .. .. LF .. ..", ".. .. RF .. .. .. RH .."]
  expect picture(Pace { gait: :bound, length: :medium })
    == [".. .. .. .. LF .. LH .. .. .. ..", ".. .. .. .. RF .. RH .. .. .. .."]
}

test "no two paces leave the same marks, so a trail can be read" {
  one = Pace { gait: each(Gait.all), length: each(StrideLength.all) }
  other = Pace { gait: each(Gait.all), length: each(StrideLength.all) }
  is_same = Paw.all.all(paw => {
    Paw.all.any(twin => twin.is_left == paw.is_left and one.place_of(paw) == other.place_of(twin))
  })

  expect is_same == (one == other)
}

test "the stride stops at its ends" {
  expect StrideLength.short.longer().longer().longer() == :long
  expect StrideLength.long.shorter() == :medium and StrideLength.short.shorter() == :short
}
