part of doses

// Says whether the slugs are behind every stretch that was over before the doses began.
spec fn keep_behind(doses: [Dose], log: Readings, poured_at: F64, slugs: [Slug]) -> Bool {
  every stretch: Stretch, moment: F64 {
    if stretch.bed_volume > 0.0
        and start_from(doses, moment)
        and measured.is_over_by(log, poured_at, stretch, moment) {
      enter_after(slugs, stretch)
    }
  }
}

// That holds with one more, if it's in the water of a reading that a dose reaches.
proof fn stays_behind(
  doses: [Dose],
  log: Readings,
  poured_at: F64,
  slugs: [Slug],
  i: Int,
  slug: Slug,
) {
  spec first = measured.first_after(log.time, poured_at)

  require keep_behind(doses, log, poured_at, slugs), first <= i < log.time.size
  require i == first or slug.from.is_nan() or slug.from >= measured.volume(log, first, i)
  require every moment: F64 {
    if start_from(doses, moment) { moment < measured.nearest_until(log.time, i) }
  }

  claim keep_behind(doses, log, poured_at, slugs + [slug])

  prove every stretch: Stretch {
    if stretch.bed_volume > 0.0 and stretch.ends_by(measured.volume(log, first, i)) {
      slug.from.is_nan() or stretch.ends_by(slug.from)
    }
  } by {
    later_is_behind(stretch, measured.volume(log, first, i), slug.from)
  }
}

proof fn later_is_behind(stretch: Stretch, flowed: F64, later: F64) {
  claim if stretch.bed_volume > 0.0 and stretch.ends_by(flowed) { flowed > 0.0 }
  claim if stretch.bed_volume > 0.0 and stretch.ends_by(flowed) and later >= flowed {
    stretch.ends_by(later)
  }
}

proof fn adds_no_less(flowed: F64, flow: F64, from: F64, begins: F64) {
  spec sum = flowed + flow * (from - begins)
  claim if flow >= 0.0 and not (from < begins) { sum.is_nan() or sum >= flowed }
}
