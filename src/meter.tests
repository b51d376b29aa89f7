fn reads(line: Str, foot: Foot, beats: Beats) -> Bool {
  scans(lexicon.stresses(line) else panic("unknown word in {line}"), Meter { foot, beats })
}

test "the spec's couplet scans, as eight trochees and as nothing else" {
  line = each(
    "Will the owner of the curtain, green, obstructing Row Fourteen",
    "kindly fold it out of Heaven and report to the machine.",
  )
  foot = each(Foot.all)
  beats = each(2..=8)
  expect reads(line, foot, beats) == (foot == :trochee and beats == 8)
}

test "a word's stress can't fall off the beat" {
  expect reads("the green machine", :iamb, 2)
  expect not reads("curtain machine", :iamb, 2)
}

test "a weak syllable takes a beat only between unstressed ones" {
  expect reads("the owner of the green", :iamb, 3)
  expect not reads("report green to the row", :iamb, 3)
  expect not reads("the owner of the and to Heaven", :anapest, 3)
}

test "weak syllables take two beats running, but not three" {
  expect reads("In my experience, it's from the dad.", :iamb, 5)
  expect not reads("the customer of the and of the green", :iamb, 5)
  expect not reads("of the of the of the of the machine", :iamb, 5)
}

test "a line may trail off by one weak syllable, but can't land on one" {
  expect reads("report to Heaven", :iamb, 2)
  expect not reads("report to Row Green", :iamb, 2)
  expect not reads("the owner of", :iamb, 2)
}

test "anapests start with one or two slack syllables" {
  expect reads(each("the owner of Heaven", "to the owner of Heaven"), :anapest, 2)
  expect not reads("owner of Heaven", :anapest, 2)
}

test "silence doesn't scan" (meter: Meter) { expect not scans([], meter) }

test "a line doesn't scan if all its beats fall on weak syllables" {
  meter = Meter { foot: each(Foot.all), beats: each(2..=8) }
  slack = each(Stress.all)
  for size in 0..=26 {
    line = List.filled_by(size, at => {
      may_be_beat = meter.foot.min_lead <= at % meter.foot.stride <= meter.foot.max_lead
      if may_be_beat { Stress.weak } else { slack }
    })

    expect not scans(line, meter)
  }
}
