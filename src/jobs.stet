// The earlier jobs in the logs, whose restarts a new job goes by until it has shown its own.
//
// The logs are read one after another, so a job may have ended in one before another has been
// opened. Each component's jobs are therefore kept, and matched up by when they ran.
import ./timeline { Job, Timeline }

// One component's earlier jobs, oldest first.
pub type Earlier { jobs: List<Frozen<Timeline>> = [] }

pub fn Earlier.new() -> Earlier { Earlier {} }

pub fn Earlier.keep(edit self, ended: Timeline) {
  if not ended.job_saves.is_empty() { @jobs.push(Frozen.of(ended.job_alone())) }
}

// Forgets the jobs before these places. `earlier` has an item for each component.
pub fn forget_before(edit earlier: [Earlier], places: [Size]) {
  for component, place in places { earlier[component].jobs.remove_range(0, place) }
}

// Goes back through the jobs, from the latest. `places` has the place of the one that was last
// tried among each component's jobs, of which the current one is the last.
pub type Search { pub readonly places: List<Size>, launched_last: Size? = none }

pub fn Search.new(earlier: [Earlier]) -> Search {
  Search { places: earlier.map(own => own.jobs.size) }
}

// Returns the next job that every component took part in.
pub fn Search.next(edit self, earlier: [Earlier], current: Job) -> List<Frozen<Timeline>>? {
  loop {
    // A log has no part in a job that it failed to launch in, so only the latest launch goes back.
    if @launched_last is some(component) {
      if @places[component] == 0 { return none }
      @places[component] -= 1
    }

    job = List.filled_by(
      @places.size,
      component => earlier[component].jobs.get(@places[component]) else current[component],
    )
    launches = job.filter_map(own => own.first?.time)
    if launches.size < job.size { return none }
    newest = try launches.find_max_by(launch => launch)
    @launched_last = newest
    if job.all(own => own.last is some(last) and last.time > launches[newest]) { return job }
  }
}
