// Books and shelves as plain values. Every length is in whole millimeters, so sums are exact.
import json { Json }

pub const max_thickness = 300
pub const max_width = 10_000

pub type Thickness = Int where 1 <= it <= max_thickness
pub type Width = Int where 0 <= it <= max_width

// Two copies of one title may differ only in their ids. `language` is the id of a Language.
pub data Book { key id: Int, author: Text, title: Text, language: Int, thickness: Thickness }

// The books stand from left to right. The basket is a Shelf too.
pub data Shelf { width: Width, books: List<Book> = [] }

pub Book is Json
pub Shelf is Json

pub fn Shelf.load(self) -> Int { @books.sum(book => book.thickness) }

// This is negative if the books add up to more than the shelf's width.
pub fn Shelf.room(self) -> Int { @width - @load() }
