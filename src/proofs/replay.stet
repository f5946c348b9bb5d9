// Why a speed-up can't quicken the pace by more than it takes off the computing.
part of replay

// The pace is measured with the saves taken out. So this compares `plain`, which is the window
// without its saves, with `both`, which is the window sped up and then without its saves.
pub proof fn gain_is_limited(
  window: [Exchange],
  speedup: Speedup,
  plain: [Exchange],
  faster: [Exchange],
  both: [Exchange],
  count: Int,
) {
  require is_replay(window, plain, :no_saves)
  require is_replay(window, faster, :faster(speedup)), is_replay(faster, both, :no_saves)
  require 1 <= count <= window.size
  decreases count

  spec limit = gain_at(plain, both, 0) + total_cut(window[1..count], :faster(speedup))
  claim 0 <= gain_at(plain, both, 0) <= limit
  claim gain_at(plain, both, count - 1) <= limit
  claim every component: Size {
    lead_of(component, window[..count], faster[..count])
        + lead_of(component, faster[..count], both[..count])
        - lead_of(component, window[..count], plain[..count])
      <= limit
  }

  spec done = count - 1
  spec leads = window[done].parts.map(part => Leads {
    plain: lead_of(part.component, window[..done], plain[..done]),
    faster: lead_of(part.component, window[..done], faster[..done]),
    both: lead_of(part.component, faster[..done], both[..done]),
  })

  spec parts = Versions {
    plain: plain[done].parts,
    faster: faster[done].parts,
    both: both[done].parts,
  }

  if count > 1 {
    gain_is_limited(window, speedup, plain, faster, both, done)
    spec so_far = gain_at(plain, both, 0) + total_cut(window[1..done], :faster(speedup))
    arrivals_gain_little(window[done], speedup, parts, leads, so_far, leads.size)
  } else {
    first_arrivals_gain(window[done], speedup, parts, leads, leads.size)
  }
}

// One exchange's parts in each replay, and how far ahead one of its components set out in each.
spec data Versions { plain: [Part], faster: [Part], both: [Part] }
spec data Leads { plain: Int, faster: Int, both: Int }

spec fn are_replays(real: [Part], speedup: Speedup, parts: Versions, leads: [Leads]) -> Bool {
  leads.size == real.size and every index, lead in leads {
    is_moved(real, parts.plain, index, lead.plain, :no_saves)
      and is_moved(real, parts.faster, index, lead.faster, :faster(speedup))
      and is_moved(parts.faster, parts.both, index, lead.both, :no_saves)
  }
}

// A follower gains only what the parts before it do, and its own cut.
proof fn arrivals_gain_little(
  real: Exchange,
  speedup: Speedup,
  parts: Versions,
  leads: [Leads],
  limit: Int,
  count: Int,
) {
  require are_replays(real.parts, speedup, parts, leads), 0 <= count <= real.parts.size
  require limit >= 0, every lead in leads { lead.faster + lead.both - lead.plain <= limit }
  decreases count

  claim every index in 0..count {
    arrival_micros(parts.plain, index) - arrival_micros(parts.both, index)
      <= limit + cut_of(real.parts[..count], :faster(speedup))
  }

  if count > 0 {
    arrivals_gain_little(real, speedup, parts, leads, limit, count - 1)
  }
}

proof fn first_arrivals_gain(
  real: Exchange,
  speedup: Speedup,
  parts: Versions,
  leads: [Leads],
  count: Int,
) {
  require are_replays(real.parts, speedup, parts, leads), 0 <= count <= real.parts.size
  require every lead in leads { lead.plain == 0 and lead.faster == 0 and lead.both == 0 }
  decreases count

  claim every index in 0..count {
    arrival_micros(parts.both, index) <= arrival_micros(parts.plain, index)
      and arrival_micros(parts.both, index) <= arrival_micros(parts.faster, index)
  }

  if count > 0 { first_arrivals_gain(real, speedup, parts, leads, count - 1) }
}

pub spec fn gain_at(plain: [Exchange], both: [Exchange], index: Int) -> Int {
  if 0 <= index < min(plain.size, both.size) {
    plain[index].met().micros() - both[index].met().micros()
  } else {
    0
  }
}

pub proof fn cut_is_a_share(window: [Exchange], speedup: Speedup) {
  claim 100 * total_cut(window, :faster(speedup))
    <= speedup.percent * micros_computed(window, speedup.component)

  if window.last() is some(last) {
    cut_is_a_share(window[..window.size - 1], speedup)
    cut_of_parts_is_a_share(last.parts, speedup)
  }
}

proof fn cut_of_parts_is_a_share(parts: [Part], speedup: Speedup) {
  claim 100 * cut_of(parts, :faster(speedup))
    <= speedup.percent * parts.sum(part => micros_by(speedup.component, part))

  if parts.size > 0 { cut_of_parts_is_a_share(parts[..parts.size - 1], speedup) }
}
