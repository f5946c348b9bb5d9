// Which components run after which, on the same processors.

// It begins each step once those in `after` have reached the exchange that ends it.
pub data Follower { component: Size, after: List<Size> }

// Each follower comes later than any that it runs after. With none, all run side by side.
pub type Order { pub readonly followers: List<Follower> = [] }

pub type Problem = unknown(Text) | repeated(Text) | circle

pub fn Order.side_by_side() -> Order { Order {} }

// The components that this one runs after, in the order that they were given.
pub fn Order.list_of(self, component: Size) -> [Size] {
  follower = @followers.first_where(one => one.component == component) else return []
  follower.after
}

pub fn Order.has_follower(self, leader: Size) -> Bool {
  @followers.any(one => one.after.has(leader))
}

// All of this many components, each later than those that it runs after.
pub fn Order.sequence(self, components: Size) -> List<Size> {
  all = List.filled_by(components, component => Size(component))
  all.filter(component => @list_of(component).is_empty()) + @followers.map(one => one.component)
}

// `lists` has the names that each component runs after.
pub fn Order.of(names: [Str], lists: Map<Text, List<Text>>) -> Order {
  var unplaced = List<Follower>()
  for name, list in lists {
    var follower = Follower { component: position_of(names, name), after: [] }
    for earlier in list {
      leader = position_of(names, earlier)
      if follower.after.has(leader) { fail Problem.repeated(earlier) }
      follower.after.push(leader)
    }

    if not list.is_empty() { unplaced.push(follower) }
  }

  unplaced.sort_by(follower => follower.component)
  var followers = List<Follower>()
  while not unplaced.is_empty() {
    ready = unplaced.find_where(one => not unplaced.any(other => one.after.has(other.component)))
      else fail Problem.circle
    followers.push(unplaced.remove(ready))
  }

  Order { followers }
}

fn position_of(names: [Str], name: Str) -> Size { names.find(name) else fail Problem.unknown(name) }
