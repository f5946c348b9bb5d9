// Works out who kept whom waiting.
import ./exchanges { Exchange, Part }
import ./timeline { Span }

// How often, and for how long, one component has kept others waiting.
pub data Blame { exchanges: Size = 0, waiting: Duration = 0s }

// Returns an item for each component.
pub fn over(window: [Exchange], components: Size) -> List<Blame> {
  var blame = List.filled(components, Blame {})
  for exchange in window { add(edit blame, exchange) }
  blame
}

// Adds the blame for this exchange. `blame` has an item for each component.
pub fn add(edit blame: [Blame], exchange: Exchange) {
  for position, caused in waiting_caused(exchange) {
    if caused > 0s {
      edit own = blame[exchange.parts[position].component]
      own.exchanges += 1
      own.waiting += caused
    }
  }
}

// Returns the component that has caused the most waiting, or none if nobody has caused any.
pub fn bottleneck(blame: [Blame]) -> Size? {
  worst = try blame.find_max_by(item => item.waiting)
  if blame[worst].waiting > 0s { worst } else { none }
}

// A chain is a last arrival, the one that it waited for, and so on back. Each is a list of
// positions in `parts`.
pub fn chains_of(exchange: Exchange) -> List<List<Size>> {
  claim every chain in result {
    every member in chain { is_in_a_chain(exchange, member) }
  }

  met = exchange.met()
  var chains = List<List<Size>>()
  for position, part in exchange.parts {
    if part.arrived == met { chains.push(chain_from(exchange, position)) }
  }

  chains
}

fn chain_from(exchange: Exchange, last: Size) -> List<Size> {
  claim if is_in_a_chain(exchange, last) {
    every member in result { is_in_a_chain(exchange, member) }
  }

  var chain: List<Size> = [last], member = last
  while exchange.parts[member].after.max_by(leader => exchange.parts[leader].arrived)
      is some(awaited) {
    invariant if is_in_a_chain(exchange, last) {
      is_in_a_chain(exchange, member) and every one in chain { is_in_a_chain(exchange, one) }
    }

    member = awaited
    chain.push(member)
  }

  chain
}

// The waiting that each part caused. Last arrivals that tie take equal portions for their chains.
pub fn waiting_caused(exchange: Exchange) -> List<Span> {
  claim result.size == exchange.parts.size
  claim every position, caused in result { caused == 0s or is_in_a_chain(exchange, position) }

  // No more is blamed than the waiting that's listed for this exchange.
  claim result.sum(caused => caused.micros())
    <= exchange.parts.sum(part => part.turn_wait.micros() + part.times.waiting.micros())

  chains = chains_of(exchange)
  var to_blame: Span = 0s
  for position, part in exchange.parts {
    invariant to_blame.micros()
      <= exchange.parts[..position].sum(one => one.turn_wait.micros() + one.times.waiting.micros())

    to_blame += exchange.held_up(part)
    if chains.any(chain => chain.has(position)) { to_blame += part.turn_wait }
  }

  var caused = List<Span>.filled(exchange.parts.size, 0s)
  portion = to_blame / chains.size
  for done, chain in chains {
    invariant caused.sum(own => own.micros()) <= done * portion.micros()

    share_out(exchange, portion, chain, edit caused)
  }

  caused
}

// Shares go by how long each member took, and are equal if none took any time.
fn share_out(exchange: Exchange, waiting: Span, chain: [Size], edit caused: [Span]) {
  claim caused.sum(own => own.micros()) <= (old caused).sum(own => own.micros()) + waiting.micros()
  claim every position, own in caused {
    own == (old caused)[position] or any member in chain { member == position }
  }

  is_equal = chain.all(member => exchange.parts[member].took == 0s)
  weights =
    chain.map(member => if is_equal { i128(1) } else { i128(exchange.parts[member].took.micros()) })
  whole = weights.sum()
  spec var given = 0
  for done, member in chain {
    invariant caused.sum(own => own.micros()) <= (old caused).sum(own => own.micros()) + given
    invariant given * whole <= waiting.micros() * weights[..done].sum()
    invariant done == 0 or whole > 0
    invariant every position, own in caused {
      own == (old caused)[position] or any one in chain { one == position }
    }

    share = Int(waiting.micros() * weights[done] / whole)
    caused[member] += 1us * share
    spec given += share
  }
}

// It's a last arrival, or a member of a chain waited for it.
spec fn is_in_a_chain(exchange: Exchange, position: Int) -> Bool {
  decreases exchange.parts.size - position

  own = exchange.parts.get(position) else return false
  (every other in exchange.parts { other.arrived <= own.arrived })
    or any follower in position + 1..exchange.parts.size {
      has_waited_for(exchange.parts, follower, position) and is_in_a_chain(exchange, follower)
    }
}

// Of those whose order counts, none arrived later.
spec fn has_waited_for(parts: [Part], follower: Int, leader: Int) -> Bool {
  waiter = parts.get(follower) else return false
  awaited = parts.get(leader) else return false
  (any one in waiter.after { one == leader }) and every other in waiter.after {
    parts.get(other) is some(part) and part.arrived <= awaited.arrived
  }
}
