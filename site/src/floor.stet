// The bookcase as the planner sees it. Only room matters here, so it knows which shelf each book is
// on and not where along it. A book is known by its slot in the layout.
import ./bookcase { Bookcase, basket }
import ./layout { Layout }

// A book is spared if the layout lets it stay, and it hasn't been picked up.
pub data Item { thickness: Int, home: Size, place: Size, is_spared: Bool }
pub data Transfer { book: Size, to: Size }

// `unrest` measures what's left to do, and is 0 once every book is on its own shelf.
pub type Floor {
  pub readonly items: List<Item>,
  pub readonly room: List<Int>,
  pub readonly unrest: Int,
  pub readonly in_basket: Int,
}

pub fn Floor.of(bookcase: Bookcase, layout: Layout) -> Floor {
  var place_of = Map<Int, Size>()
  for place, shelf in bookcase.places {
    for book in shelf.books { place_of[book.id] = place }
  }

  items = layout.berths.map(berth => Item {
    thickness: berth.book.thickness,
    home: berth.home,
    place: place_of[berth.book.id],
    is_spared: berth.stays,
  })

  Floor {
    items,
    room: bookcase.places.map(place => place.room()),
    unrest: items.sum(item => item.unrest()),
    in_basket: bookcase.in_basket().size,
  }
}

pub fn Item.is_astray(self) -> Bool { @place != @home }

// Squaring makes it progress to get one thick book home by unsettling a few thin ones.
pub fn Item.unrest(self) -> Int {
  if @is_astray() { @thickness * @thickness } else { 0 }
}

// How much more room the book needs on its own shelf.
pub fn Floor.shortfall(self, item: Item) -> Int { max(item.thickness - @room[item.home], 0) }

// Returns the book as it was, for `restore`.
pub fn Floor.transfer(edit self, transfer: Transfer) -> ignorable Item {
  before = copy @items[transfer.book]
  @restore(transfer.book, Item { ..before, place: transfer.to, is_spared: false })
  before
}

pub fn Floor.restore(edit self, book: Size, item: Item) {
  leaving = replace(edit @items[book], item)
  @room[leaving.place] += item.thickness
  @room[item.place] -= item.thickness
  @unrest += item.unrest() - leaving.unrest()
  if leaving.place == basket { @in_basket -= 1 }
  if item.place == basket { @in_basket += 1 }
}

// Every transfer that fits, but only one of each set that would have the same effect.
pub fn Floor.choices(self, may_touch_spared: Bool) -> List<Transfer> {
  var choices = List<Transfer>(), kinds = Set<(Size, Int, Bool, Bool)>()
  for book, item in @items {
    if item.is_spared and not may_touch_spared { continue }
    if item.is_astray() and @shortfall(item) == 0 { choices.push(Transfer { book, to: item.home }) }

    kind = (item.place, item.thickness, item.is_spared, item.is_astray())
    if kinds.has(kind) { continue }
    kinds.add(kind)
    for to, room in @room {
      if to != item.place and item.thickness <= room { choices.push(Transfer { book, to }) }
    }
  }

  choices
}
