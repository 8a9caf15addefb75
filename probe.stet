// What one probe saw: its background before the pour, and the salt above that afterward.

import ./curves { Slug, has_no_salt_after, has_no_salt_before, max_points }
import ./measured { Stretch }
import ./problem { Problem }
import ./timeline { Timeline }

// What a probe read on each line. Beside doses, the inlet's has no answer where it wrote the mark.
pub type Answers = whole([F64]) | patchy([F64?])

pub fn Answers.size(self) -> Size {
  match self {
    :whole(values) => values.size
    :patchy(values) => values.size
  }
}

fn Answers.at(self, index: Int) -> F64? {
  require 0 <= index < @size()

  match self {
    :whole(values) => values[index]
    :patchy(values) => values[index]
  }
}

pub spec fn Answers.are_finite(self) -> Bool {
  match self {
    :whole(values) => every value in values { value.is_finite() }
    :patchy(values) => every value in values { value is none or value is some(x) and x.is_finite() }
  }
}

// These give measured.stet's figures for either kind of answers, on the lines before `end`.
pub spec fn Answers.wet_before(self, timeline: Timeline, end: Int) -> [F64] {
  match self {
    :whole(values) => measured.wet_readings(values, timeline.log.flow, timeline.mean_flow, end)
    :patchy(values) =>
      measured.wet_answers_before(values, timeline.log.flow, timeline.mean_flow, end)
  }
}

pub spec fn Answers.salt_before(self, timeline: Timeline, background: F64, end: Int) -> F64 {
  match self {
    :whole(values) => measured.salt(timeline.log, values, background, timeline.first, end)
    :patchy(values) =>
      measured.salt_in_answers(values, timeline.log, background, timeline.first, end)
  }
}

pub data Probe { answers: Answers, timeline: Timeline, background: F64 }
  where answers.size() == timeline.end()

// Returns none if the probe has no background. That's the median of its readings before the pour,
// so that a stray spike doesn't move it. Any with no flow or just a trickle are left out, since the
// probe may have been dry.
pub fn Probe.of(take answers: Answers, take timeline: Timeline) -> Probe? {
  require answers.size() == timeline.end()

  proved require answers.are_finite()

  claim (result is none) == (answers.wet_before(timeline, timeline.first).size == 0)
  claim if answers is :whole(_) {
    (result is not none)
      == measured.has_wet_reading(timeline.log.flow, timeline.mean_flow, timeline.first)
  }

  claim if result is some(probe) {
    identical(probe.answers, answers)
      and identical(probe.timeline, timeline)
      and measured.is_median(probe.background, answers.wet_before(timeline, timeline.first))
  }

  var wet = List<F64>()
  for i in 0..timeline.first {
    invariant identical(wet, answers.wet_before(timeline, i))
    invariant every x in wet { x.is_finite() }
    invariant if answers is :whole(_) {
      (wet.size > 0) == measured.has_wet_reading(timeline.log.flow, timeline.mean_flow, i)
    }

    if answers.at(i) is some(value) and timeline.is_wet(i) { wet.push(value) }
  }

  if wet.is_empty() { return none }
  Probe { answers, timeline, background: median(wet) }
}

// Returns the salt above the background in one reading's water, or none if it has no water or no
// answer. Noise makes some amounts negative. They're kept, since dropping them would turn noise
// into salt.
pub fn Probe.salt_at(self, index: Int) -> F64? {
  require @timeline.first <= index < @timeline.end()

  water = @timeline.water(index)
  if water == 0.0 { return none }
  value = try @answers.at(index)
  water * (value - @background)
}

// Returns all of the salt that passed the probe after the pour.
pub fn Probe.salt(self) -> F64 {
  claim identical(result, @answers.salt_before(@timeline, @background, @timeline.end()))

  var total = 0.0
  for i in @timeline.first..@timeline.end() {
    invariant identical(total, @answers.salt_before(@timeline, @background, i))

    if @salt_at(i) is some(salt) { total += salt }
  }

  total
}

// Says whether the probe was back at its background for good before a stretch.
pub spec fn Probe.is_over_before(self, stretch: Stretch) -> Bool {
  every i in @timeline.first..@timeline.end() {
    @answers.at(i) == @background
      or stretch.starts_after(measured.volume(@timeline.log, @timeline.first, i + 1))
  }
}

// Says whether it didn't leave its background until after one.
pub spec fn Probe.begins_after(self, stretch: Stretch) -> Bool {
  every i in @timeline.first..@timeline.end() {
    @answers.at(i) == @background
      or stretch.ends_by(measured.volume(@timeline.log, @timeline.first, i))
  }
}

// Returns that salt at even steps of volume from the pour.
pub fn Probe.curve(self, bed_volume: F64) -> List<F64> fails Problem {
  claim succeeds or fails :log_too_long
  claim if succeeds { result.size <= max_points }
  claim if succeeds and @answers is :whole(_) and @timeline.volume != 0.0 { result.size > 0 }
  claim if succeeds {
    every stretch: Stretch {
      if identical(stretch.bed_volume, bed_volume) and @is_over_before(stretch) {
        has_no_salt_after(result, stretch.start)
      }
    }
  }

  claim if succeeds {
    every stretch: Stretch {
      if identical(stretch.bed_volume, bed_volume) and @begins_after(stretch) {
        has_no_salt_before(result, stretch.start + 4)
      }
    }
  }

  var curve = List<F64>(), flowed = 0.0
  for i in @timeline.first..@timeline.end() {
    invariant identical(flowed, measured.volume(@timeline.log, @timeline.first, i))
    invariant curve.size <= max_points
    invariant if @answers is :whole(_) and flowed != 0.0 { curve.size > 0 }
    invariant every stretch: Stretch {
      if identical(stretch.bed_volume, bed_volume) and @is_over_before(stretch) {
        has_no_salt_after(curve, stretch.start)
      }
    }

    invariant every stretch: Stretch {
      if identical(stretch.bed_volume, bed_volume) and @begins_after(stretch) {
        has_no_salt_before(curve, stretch.start + 4)
      }
    }

    water = @timeline.water(i)
    if water == 0.0 { continue }

    if @salt_at(i) is some(salt) {
      // These steps keep the proofs of the invariants short.
      prove identical(flowed + water, measured.volume(@timeline.log, @timeline.first, i + 1))
      prove if @answers.at(i) == @background { not curves.is_salt(salt) }
      curves.add_slug(edit curve, Slug { salt, from: flowed, to: flowed + water }, bed_volume)
    }

    flowed += water
  }

  curve
}

fn median(values: [F64]) -> F64 {
  require values.size > 0

  proved require every value in values { value.is_finite() }
  claim measured.is_median(result, values)

  var ordered = copy values
  ordered.sort()
  ordered[(ordered.size - 1) / 2] / 2.0 + ordered[ordered.size / 2] / 2.0
}
