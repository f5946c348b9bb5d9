// The job's exchanges so far, with their blame and the slowest of them, kept up as the logs grow.
import ./blame { Blame }
import ./exchanges { Exchange }
import ./matching { Cursor }
import ./order { Order }
import ./timeline { Job }
import ./turns

const slowest_listed = 100

// `exchanges` is in the order of their dates.
pub type History {
  pub readonly exchanges: List<Exchange> = [],
  pub readonly blame: List<Blame>,
  pub readonly slowest: List<Size> = [],  // Positions in `exchanges`, with the most waiting first.
  cursor: Cursor,
  settled: Checkpoint? = none,
}

// A history as it was after this many exchanges.
type Checkpoint { exchanges: Size, blame: List<Blame>, slowest: List<Size>, cursor: Cursor }

pub fn History.new(components: Size) -> History {
  History { blame: List.filled(components, Blame {}), cursor: Cursor.new(components) }
}

// Takes in the legs that are new since the last call. Logs are flushed at different times, so an
// exchange is held back until every log has reached its date.
pub fn History.catch_up(edit self, job: Job, order: Order) {
  // Whether a wait was for a turn depends on the step after it, so the latest exchanges are redone.
  if @settled.take() is some(earlier) {
    @exchanges.truncate(earlier.exchanges)
    (@blame, @slowest, @cursor) = (earlier.blame, earlier.slowest, earlier.cursor)
  }

  if turns.settled_before(job, order) is some(date) {
    @extend(job, order, last: date - 1)
    @settled = Checkpoint {
      exchanges: @exchanges.size,
      blame: @blame,
      slowest: @slowest,
      cursor: @cursor,
    }
  }

  @extend(job, order, last: Int.max_value())
}

fn History.extend(edit self, job: Job, order: Order, last: Int) {
  while @cursor.next(job, order, last, :finished) is some(exchange) {
    blame.add(edit @blame, exchange)
    @rank(exchange.total_waiting())
    @exchanges.push(exchange)
  }
}

// Gives the exchange that's about to be added its place among the slowest.
fn History.rank(edit self, waiting: Duration) {
  place = @slowest.partition_point(position => @exchanges[position].total_waiting() >= waiting)
  @slowest.insert(place, @exchanges.size)
  @slowest.truncate(slowest_listed)
}
