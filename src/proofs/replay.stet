// Why a speed-up can't quicken the pace by more than it takes off the computing.
part of replay

// The pace is measured with the saves taken out. So this compares `plain`, which is the window
// without its saves, with `both`, which is the window sped up and then without its saves.
pub proof fn gain_is_limited(
  window: [Exchange],
  speedup: Speedup,
  plain: [Exchange],
  faster: [Exchange],
  both: [Exchange],
  count: Int,
) {
  require is_replay(window, plain, :no_saves)
  require is_replay(window, faster, :faster(speedup)), is_replay(faster, both, :no_saves)
  require 1 <= count <= window.size
  decreases count

  spec limit = gain_at(plain, both, 0) + total_cut(window[1..count], :faster(speedup))
  claim 0 <= gain_at(plain, both, 0) <= limit
  claim gain_at(plain, both, count - 1) <= limit
  claim every component: Size {
    lead_of(component, window[..count], faster[..count])
        + lead_of(component, faster[..count], both[..count])
        - lead_of(component, window[..count], plain[..count])
      <= limit
  }

  if count > 1 {
    gain_is_limited(window, speedup, plain, faster, both, count - 1)
  }
}

pub spec fn gain_at(plain: [Exchange], both: [Exchange], index: Int) -> Int {
  if 0 <= index < min(plain.size, both.size) {
    plain[index].met().micros() - both[index].met().micros()
  } else {
    0
  }
}

pub proof fn cut_is_a_share(window: [Exchange], speedup: Speedup) {
  claim 100 * total_cut(window, :faster(speedup))
    <= speedup.percent * micros_computed(window, speedup.component)

  if window.last() is some(last) {
    cut_is_a_share(window[..window.size - 1], speedup)
    cut_of_parts_is_a_share(last.parts, speedup)
  }
}

proof fn cut_of_parts_is_a_share(parts: [Part], speedup: Speedup) {
  claim 100 * parts.sum(part => Change.faster(speedup).time_cut(part).micros())
    <= speedup.percent * parts.sum(part => micros_by(speedup.component, part))

  if parts.size > 0 { cut_of_parts_is_a_share(parts[..parts.size - 1], speedup) }
}
