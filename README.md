# Beach Library Reshelving Guide

A web page that leads a volunteer through putting a jumbled outdoor library back in order, one move
at a time, touching as few books as it can. It has no server, and keeps everything in the browser.
It's written in Stet, whose pages are experimental. It has only been tried in Chromium.

    stet run --watch    # serves it at http://127.0.0.1:8080
    stet release        # writes the site to site/dist

## Using it

The first visit shows an example, which you can reshelve straight away.

1. Under **Shelves**, enter the widths of the basket and the shelves, and the books as they stand.
   Add them one by one, paste a list, or drag them about in the picture.
2. Under **Alphabets**, put the languages in order and check each one's letters. `ch` is one letter,
   and `a=ä` files two letters as one.
3. **Tonight** says how many books can stay put, and flags the rest. Press **Start reshelving**, and
   **Done** (or →) after each move. **Back** (or ←) is for a Done that you didn't mean.
4. **Stop early** gives a short routine for emptying the basket. **Close up** keeps the shelves as
   they then stand, for next time.

## The rules that it keeps

A planner proposes the moves, and isn't trusted. A small proved check replays them before the first
is shown, and again whenever they're read from storage.

**Proved**, by `stet prove`:

- No move overfills a shelf or the basket, going by the entered measurements.
- Every book is always in exactly one place, and a move leaves the others in their order. Closing up
  loses no book.
- The neighbors in a move's directions are the very books on either side, where it's taken from and
  where it's put. Turning those directions into words and a picture is only tested.
- Every route that's offered can be followed to its end, and leaves the basket empty. Unless she
  stops early, each book then files no later than the next. That's checked on every plan. How a
  book files, which includes reading its letters by the entered alphabet, is only tested.
- A routine for stopping starts from where the books are at that move, and is never longer than the
  rest of the plan. It has no moves if the basket is empty.

**Only tested:**

- As many books as possible stay untouched. Small libraries are compared with a search of every
  possible sequence of moves. With a tight basket the planner may touch more books than it had to,
  and then the page says how many a larger basket would spare.
- A plan is found. Packing shelves is a hard problem, so with a very tight basket the search may give
  up where a way exists. The page then suggests a basket that it knows is enough.
- The routine for stopping is short. It's usually a move or two for each book in the basket. The
  longest that was seen was 12 moves, for 200 books on shelves with no room to spare.
- All that the page shows and does: its figures, picture, forms, dragging, saving and Undo.

## What was decided where the brief is silent

- Books file by language, then author, then title, and run on from one shelf to the next. A book
  with no author files under its title, and of two editions the thinner comes first.
- Names file word by word, as they're typed, so enter "Surname, first name". Case and punctuation
  don't count, numbers go by size and before letters, and "The" isn't skipped.
- An accented letter that the alphabet lacks files as its plain letter. Any other letter that it
  lacks files last, and the page points it out.
- A book is untouched if it's never picked up. It may be slid along its shelf. So the run that stays
  is the longest one that's in order and also lets the sorted books fit the shelves.
- The basket is measured like a shelf, in centimeters of spines. The book in her hand needs no room.
  A book may also wait on another shelf.
- The neighbors named are those there at that moment, even if one of them will move later.
- Lengths are kept to the millimeter. A book may be up to 30 cm thick, and a shelf 10 m wide.
- It suits a few hundred books. With 800, planning takes about a second after each edit.

## The code, in site/src

| | |
|-|-|
| The rules | `bookcase`, `directions`, `route`, `filing`, `alphabet`, `evening` |
| The planner | `run` and `layout` choose what stays. `planner`, `floor`, `search` and `placing` find the moves, and `stopping` the routine |
| What's entered | `library`, `listing`, `entry`, `presets` |
| The page | `desk` has the state. `preparing` and `guide` are the two screens, and `scene` is the picture |

The page uses Stet's look, icons, tabs, dialogs, menus, toasts, combobox, shortcuts, sortable lists,
dragging, code field and undo. It leaves extra/data_table, since a shelf's books are kept in an order
that's set by dragging, which a table doesn't do. It leaves extra/zoomable, since dragging in the
picture moves a book, and each move has a close-up of its own.
