// Whether a run of syllables can be read aloud to a beat.
import ./lexicon { Stress }

pub type Beats = Int where 2 <= it <= 8
type Stride = Int where 2 <= it <= 3
type Lead = Int where 0 <= it <= 2

// The stride is the number of syllables from beat to beat. The lead is those before the first beat.
pub table Foot | stride: Stride | min_lead: Lead | max_lead: Lead {
  trochee      | 2              | 0              | 0
  iamb         | 2              | 1              | 1
  anapest      | 3              | 1              | 2
}

pub data Meter { foot: Foot, beats: Beats }

fn is_stressed(syllables: [Stress], at: Int) -> Bool {
  0 <= at < syllables.size and syllables[at] is :strong | :heavy
}

// A reader will lift a weak syllable onto the beat, as in "rePORT to THE maCHINE", but not beside a
// stressed one, not at a gallop, and not three times running, by when the beat is lost.
fn can_take_beat(syllables: [Stress], at: Size, foot: Foot) -> Bool {
  require at < syllables.size

  if syllables[at] != :weak { return true }
  if at >= 4 and syllables[at - 2] == :weak and syllables[at - 4] == :weak { return false }
  foot != :anapest and not is_stressed(syllables, at - 1) and not is_stressed(syllables, at + 1)
}

fn scans_from(syllables: [Stress], meter: Meter, lead: Lead) -> Bool {
  require meter.foot.min_lead <= lead <= meter.foot.max_lead

  claim result == keeps_time(syllables, meter.beats, meter.foot.stride, lead)

  stride = meter.foot.stride
  last_beat = lead + (meter.beats - 1) * stride
  ends_on_beat = syllables.size == last_beat + 1
  trails_off = syllables.size == last_beat + 2 and syllables[last_beat + 1] == :weak
  if not (ends_on_beat or trails_off) or syllables[last_beat] == :weak { return false }

  for at, syllable in syllables {
    if (at + stride - lead) % stride == 0 {
      if not can_take_beat(syllables, at, meter.foot) { return false }
    } else if syllable == :strong {
      return false
    }
  }

  true
}

pub fn scans(syllables: [Stress], meter: Meter) -> Bool {
  // The first three claims follow from the last as `is_in_meter` stands. They stay because they
  // name the harms without it, so they would catch a slip that was made both there and in the code.

  // No line is a foot too long or too short.
  claim if result {
    match meter.foot {
      :trochee => 2 * meter.beats - 1 <= syllables.size <= 2 * meter.beats
      :iamb => 2 * meter.beats <= syllables.size <= 2 * meter.beats + 1
      :anapest => 3 * meter.beats - 1 <= syllables.size <= 3 * meter.beats + 1
    }
  }

  // Nobody has to say "curTAIN" to keep time.
  claim if result {
    match meter.foot {
      :trochee => is_strong_only_at(syllables, 2, 0)
      :iamb => is_strong_only_at(syllables, 2, 1)
      :anapest => is_strong_only_at(syllables, 3, 1) or is_strong_only_at(syllables, 3, 2)
    }
  }

  // The line lands on a syllable that can be stressed, so its beats are never all weak.
  claim if result {
    match meter.foot {
      :trochee => lands_at(syllables, 2 * meter.beats - 2)
      :iamb => lands_at(syllables, 2 * meter.beats - 1)
      :anapest =>
        lands_at(syllables, 3 * meter.beats - 2) or lands_at(syllables, 3 * meter.beats - 1)
    }
  }

  // It passes just the lines that keep time.
  claim result == is_in_meter(syllables, meter.foot, meter.beats)

  scans_from(syllables, meter, meter.foot.min_lead)
    or scans_from(syllables, meter, meter.foot.max_lead)
}

spec fn is_strong_only_at(syllables: [Stress], stride: Stride, offset: Int) -> Bool {
  every at in 0..syllables.size {
    if syllables[at] == :strong { at % stride == offset }
  }
}

// What scanning means. It shares nothing with the code above, not even the table of feet.
pub spec fn is_in_meter(syllables: [Stress], foot: Foot, beats: Int) -> Bool {
  match foot {
    :trochee => keeps_time(syllables, beats, 2, 0)
    :iamb => keeps_time(syllables, beats, 2, 1)
    :anapest => keeps_time(syllables, beats, 3, 1) or keeps_time(syllables, beats, 3, 2)
  }
}

// The beats are `stride` syllables apart, and the first is at `offset`. A weak syllable has one
// only in two-syllable feet, where neither of its neighbors is stressed, and where the last two
// beats weren't both weak.
spec fn keeps_time(syllables: [Stress], beats: Int, stride: Stride, offset: Int) -> Bool {
  lands_at(syllables, offset + (beats - 1) * stride)
    and is_strong_only_at(syllables, stride, offset)
    and every at in 0..syllables.size {
      if at % stride == offset and syllables[at] == :weak {
        stride == 2
          and is_quiet(syllables, at - 1)
          and is_quiet(syllables, at + 1)
          and (at < 4 or syllables[at - 2] != :weak or syllables[at - 4] != :weak)
      }
    }
}

// Says that the syllable at `last` isn't weak, and that it ends the line but for one that is.
spec fn lands_at(syllables: [Stress], last: Int) -> Bool {
  0 <= last < syllables.size and syllables[last] != :weak and syllables[last + 1..] is [] | [:weak]
}

spec fn is_quiet(syllables: [Stress], at: Int) -> Bool {
  at < 0 or at >= syllables.size or syllables[at] is :weak | :free
}
