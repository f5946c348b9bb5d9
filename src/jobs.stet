// The earlier jobs in the logs, whose restarts a new job goes by until it has shown its own.
//
// The logs are read one after another, so a job may have ended in one before another has been
// opened. Each component's jobs are therefore kept, and matched up by when they ran.
import ./order { Order }
import ./sampling { Sample }
import ./schedule { Schedule }
import ./timeline { Job, Timeline }

// One component's earlier jobs, oldest first.
pub type Earlier { jobs: List<Frozen<Timeline>> = [] }

pub fn Earlier.new() -> Earlier { Earlier {} }

pub fn Earlier.keep(edit self, ended: Timeline) {
  if not ended.job_saves.is_empty() { @jobs.push(Frozen.of(ended.job_alone())) }
}

// Returns the restart of the latest whole interval if that has extra saves, or else the latest that
// any job shows in full. It forgets the jobs that are too old to be gone by again.
// `earlier` and `current` have an item for each component.
pub fn latest_sample(
  edit earlier: [Earlier],
  current: Job,
  plan: Schedule,
  order: Order,
) -> Sample? {
  (sample, places) = try search(earlier, current, plan, order)
  for component, place in places { earlier[component].jobs.remove_range(0, place) }
  sample
}

// Also returns the place of the oldest job that matters among each component's jobs, of which the
// current one is the last.
fn search(earlier: [Earlier], current: Job, plan: Schedule, order: Order) -> (Sample, List<Size>)? {
  var places: List<Size> = earlier.map(own => own.jobs.size)
  var latest: (Sample, List<Size>)? = none
  loop {
    var job = List<Frozen<Timeline>>()
    for component, place in places {
      job.push(earlier[component].jobs.get(place) else current[component])
    }

    // A log has no part in a job that it failed to launch in, so the places needn't be the same.
    launches = job.filter_map(source => source.first?.time)
    if launches.size < job.size { return latest }
    newest = try launches.find_max_by(launch => launch)
    is_one_job = job.all(source => source.last is some(last) and last.time > launches[newest])
    if is_one_job {
      whole = sampling.latest_whole_in(job, plan, order)
      if whole is some(sample) and sample.has_extras() { return (sample, places) }
      if latest is none and sampling.latest_in(job, plan, order) is some(sample) {
        latest = (sample, places)
      }

      if whole is not none { return ((try latest).0, places) }
    }

    if places[newest] == 0 { return latest }
    places[newest] -= 1
  }
}
