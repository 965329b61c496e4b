// Finds the longest run of one shelf's books that's already in order, by patience sorting. The run
// needn't be unbroken, since the books in between will be taken out.

// The book at this position on the shelf can serve as this slot of the final order.
pub data Match { position: Size, slot: Size }

data Link { pair: Match, previous: Size? }

// Of all the runs with n + 1 books, `ends[n]` is the last link of the one that ends furthest left.
pub type Run { links: List<Link> = [], ends: List<Size> = [] }

pub fn Run.new() -> Run { Run {} }

pub fn Run.length(self) -> Size { @ends.size }

// Slots are offered in order, each with the positions of the shelf's copies of its book. Going
// through those from the right stops two copies from filling one slot.
pub fn Run.offer(edit self, slot: Size, positions: [Size]) {
  for position in reverse positions {
    length = @ends.partition_point(end => @links[end].pair.position < position)
    previous: Size? = if length > 0 { @ends[length - 1] } else { none }
    if length == @ends.size { @ends.push(@links.size) } else { @ends[length] = @links.size }
    @links.push(Link { pair: Match { position, slot }, previous })
  }
}

pub fn Run.matches(self) -> List<Match> {
  var found = List<Match>(), next: Size? = @ends.last()
  while next is some(at) {
    found.push(@links[at].pair)
    next = @links[at].previous
  }

  found.reversed()
}
