// Finds the longest run of one shelf's books that's already in order, by patience sorting. The run
// needn't be unbroken, since the books in between will be taken out.

// The book at this position on the shelf can serve as this slot of the final order.
pub data Match { position: Size, slot: Size }

data Link { pair: Match, previous: Size? }

// Of all the runs with n + 1 books, `ends[n]` is the last link of the one that ends furthest left.
pub type Run { links: List<Link> = [], ends: List<Size> = [] }
  claim every end in @ends { end < @links.size }
  claim every longer in 0..@ends.size {
    every shorter in 0..longer {
      @links[@ends[shorter]].pair.position < @links[@ends[longer]].pair.position
    }
  }

// A run of this many books has been found to the left of this position.
pub spec fn Run.reaches(self, length: Int, position: Int) -> Bool {
  length <= 0 or (length <= @ends.size and @links[@ends[length - 1]].pair.position < position)
}

// No run that's in both the shelf and the wanted order is longer than the one that was found.
pub spec fn Run.is_longest(self, shelf: [Size], wanted: [Size]) -> Bool {
  every count in 0..=shelf.size { @reaches(longest_run(shelf[..count], wanted), count) }
}

// The most items that two rows have in the same order, found by trying every way to pick them.
pub spec fn longest_run<T: Exact>(one: [T], other: [T]) -> Int {
  decreases one.size + other.size
  claim 0 <= result <= one.size and result <= other.size

  if one.is_empty() or other.is_empty() { return 0 }
  (ones, others) = (one[..one.size - 1], other[..other.size - 1])
  skipping = max(longest_run(ones, other), longest_run(one, others))
  if not identical(one[one.size - 1], other[other.size - 1]) { return skipping }
  max(skipping, longest_run(ones, others) + 1)
}

// Whatever two rows have left in common, once some items are taken out, is such a run.
pub proof fn what_is_left_is_a_run<T: Exact>(one: [T], other: [T], keep: fn(T) -> Bool) {
  require identical(one.filter(keep), other.filter(keep))
  decreases one.size + other.size
  claim one.filter(keep).size <= longest_run(one, other)

  if one.is_empty() or other.is_empty() { return }
  (ones, others) = (one[..one.size - 1], other[..other.size - 1])
  if not keep(one[one.size - 1]) {
    what_is_left_is_a_run(ones, other, keep)
  } else if not keep(other[other.size - 1]) {
    what_is_left_is_a_run(one, others, keep)
  } else {
    what_is_left_is_a_run(ones, others, keep)
  }
}

pub fn Run.new() -> Run { Run {} }

pub fn Run.length(self) -> Size {
  claim every length: Size, position: Size {
    if @reaches(length, position) { length <= result }
  }

  @ends.size
}

// `after` has every run that `before` has, and each of them carried on by any of these positions.
pub spec fn carries_on(before: Run, after: Run, positions: [Size]) -> Bool {
  (every length: Size, position: Size {
    if before.reaches(length, position) { after.reaches(length, position) }
  })
    and every position in positions {
      every length: Size {
        if before.reaches(length, position) { after.reaches(length + 1, position + 1) }
      }
    }
}

// Slots are offered in order, each with the positions of the shelf's copies of its book. Going
// through those from the right stops two copies from filling one slot.
pub fn Run.offer(edit self, slot: Size, positions: [Size]) {
  claim carries_on(old self, self, positions)

  for position in reverse positions { @add(Match { position, slot }) }
}

fn Run.add(edit self, pair: Match) {
  claim carries_on(old self, self, [pair.position])

  length = @ends.partition_point(end => @links[end].pair.position < pair.position)
  previous: Size? = if length > 0 { @ends[length - 1] } else { none }
  if length == @ends.size { @ends.push(@links.size) } else { @ends[length] = @links.size }
  @links.push(Link { pair, previous })
}

pub fn Run.matches(self) -> List<Match> {
  var found = List<Match>(), next: Size? = @ends.last()
  while next is some(at) {
    found.push(@links[at].pair)
    next = @links[at].previous
  }

  found.reversed()
}
