// How often the logs bear out each order in `runs_after`.
import ./exchanges { Exchange }
import ./order { Order }

// At how many of the follower's steps its order after the leader counts.
pub data Tally { follower: Size, leader: Size, counted: Size, steps: Size }

// Returns an item for each order between two components.
pub fn of_orders(window: [Exchange], order: Order) -> List<Tally> {
  order.followers.flat_map(follower => follower.after.map(leader => Tally {
    follower: follower.component,
    leader,
    counted: window.count(exchange => has_turn(exchange, follower.component, leader)),
    steps: window.count(exchange => exchange.has(follower.component)),
  }))
}

fn has_turn(exchange: Exchange, follower: Size, leader: Size) -> Bool {
  parts = exchange.parts
  parts.any(
    part => part.component == follower and part.after.any(one => parts[one].component == leader)
  )
}
