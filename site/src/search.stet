// A best-first search for a few transfers that get the books out of a jam. Packing shelves is a
// hard problem, so the search may give up, and it keeps to a budget so that the page never hangs.
import ./bookcase { basket }
import ./floor { Floor, Item, Transfer }

// How many more positions may be looked at without getting any closer to the goal.
pub data Budget { positions: Int }

data Node { parent: Size?, transfer: Transfer?, cost: Int, touched: Int, distance: Int }

// A book that leaves its own shelf has to come back, and the wrong shelf is a more confusing place
// than the basket.
fn cost_of(item: Item, to: Size) -> Int {
  transfers = if item.is_astray() { 1 } else { 2 }
  is_parked = to != basket and to != item.home
  4 * transfers + if is_parked { 1 } else { 0 }
}

// Looks for transfers that bring `distance` to 0, picking up at most `may_touch` spared books.
pub fn search(
  start: Floor,
  may_touch: Int,
  edit budget: Budget,
  distance: fn(Floor) -> Int,
) -> List<Transfer>? {
  root = Node { parent: none, transfer: none, cost: 0, touched: 0, distance: distance(start) }
  var nodes: List<Node> = [root], frontier = Heap<(Int, Size)>(), seen = Set<List<Size>>()
  var closest = Int.max_value()
  frontier.push((0, 0), (a, b) => a < b)

  while frontier.pop((a, b) => a < b) is some((_, at)) {
    node = copy nodes[at]
    path = path_to(nodes, at)
    if node.distance == 0 { return path }

    var floor = copy start
    for transfer in path { floor.transfer(transfer) }
    places = floor.items.map(item => item.place)
    is_new = not seen.has(places)
    seen.add(places)
    choices: List<Transfer> = if is_new { floor.choices(node.touched < may_touch) } else { [] }

    if node.distance < closest {
      closest = node.distance
    } else {
      budget.positions -= 1 + choices.size + floor.items.size / 8
      if budget.positions < 0 { return none }
    }

    for transfer in choices {
      child = follow(edit floor, node, at, transfer, distance)
      frontier.push((child.priority(), nodes.size), (a, b) => a < b)
      nodes.push(child)
    }
  }

  none
}

// A node that has reached the goal jumps the queue, so that its equals aren't all explored first.
// Otherwise, a millimeter of room gained is worth a little more than a transfer.
fn Node.priority(self) -> Int {
  if @distance == 0 { @cost - 1_000_000 } else { @cost + 5 * @distance }
}

// Tries the transfer, and then takes it back.
fn follow(
  edit floor: Floor,
  parent: Node,
  parent_at: Size,
  transfer: Transfer,
  distance: fn(Floor) -> Int,
) -> Node {
  item = floor.transfer(transfer)
  child = Node {
    parent: parent_at,
    transfer,
    cost: parent.cost + cost_of(item, transfer.to),
    touched: parent.touched + if item.is_spared { 1 } else { 0 },
    distance: distance(floor),
  }

  floor.restore(transfer.book, item)
  child
}

fn path_to(nodes: [Node], end: Size) -> List<Transfer> {
  var path = List<Transfer>(), next: Size? = end
  while next is some(at) and nodes[at].transfer is some(transfer) {
    path.push(transfer)
    next = nodes[at].parent
  }

  path.reversed()
}

// Spared books are only picked up when nothing was found without that, and then as few as will do.
// No one attempt gets the whole budget, so that the later ones have their turn.
pub fn search_gently(
  start: Floor,
  edit budget: Budget,
  distance: fn(Floor) -> Int,
) -> List<Transfer>? {
  for may_touch in [0, 1, 2, Int.max_value()] {
    allowance = budget.positions / 6
    var share = Budget { positions: allowance }
    found = search(start, may_touch, edit share, distance)
    budget.positions -= allowance - share.positions
    if found is not none { return found }
  }

  none
}
