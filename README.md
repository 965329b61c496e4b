# Beach Library Reshelving Guide

This web page helps a volunteer put a jumbled outdoor library back in order. She enters the books as
they stand, in any language and alphabet. The page leaves as many as it can untouched, and leads her
through moving the others, one at a time, without overfilling a shelf or her one basket.

## Running it

The page has no server, and keeps everything in the browser. It's written in Stet, whose pages are
experimental, and it has only been tried in Chromium.

    stet run --watch    # serves it at http://127.0.0.1:8080
    stet release        # proves and tests it, and writes the site to site/dist

## Reshelving a library

The first visit shows an example library. To try a smaller one, open **Shelves**, press **Edit as a
list**, and replace the text with this. Each book's line has its author, title, language and
thickness in centimeters.

```
Shelf 5 cm
Ботев, Христо | Стихотворения | Bulgarian | 2
Austen, Jane | Emma | English | 3

Shelf 7 cm
Вазов, Иван | Под игото | Bulgarian | 3
Woolf, Virginia | Orlando | English | 2
Orwell, George | Animal Farm | English | 2
```

Press **Use this list**, and open **Tonight**. It says "2 of 5 books can stay put", and flags the
others. Press **Start reshelving**, and then **Done** (or →) after each of these four moves.

| Book | Where it is | Where it goes |
|-|-|-|
| Под игото | Take it from shelf 2. At the far left, before Orlando (Woolf). | Put it in the basket. It waits there to make room, and will move again. |
| Emma | Take it from shelf 1. Last in the row, after Стихотворения (Ботев). | Put it on shelf 2. At the far left, before Orlando (Woolf). |
| Под игото | Take it out of the basket. | Put it on shelf 1. Last in the row, after Стихотворения (Ботев). |
| Animal Farm | Take it from shelf 2. Last in the row, after Orlando (Woolf). | Put it back on shelf 2. 2nd from the left, between Emma (Austen) and Orlando (Woolf). |

The page then says "Every book is in its place". Press **Close up** to keep the shelves for next
time.

For your own library, put its languages in order under **Alphabets**, and check their letters. Under
**Shelves**, enter the widths of the basket and the shelves. Paste the books as a list or add them
one by one, and drag them about in the picture. Write an author as "Surname, first name", and put
returns in the basket. Open a book that's on loan and press **Mark as out**. **Handed back** then
puts it in the basket.

If the evening doesn't go to plan, the guide has these buttons.

- **Back** (or ←) takes back a Done that you didn't mean.
- **Later** puts a move off until the end, if a visitor is in the way.
- **Not there** reports a missing book, and **It won't go in** reports a lack of room.
- **Pause** opens the three tabs for any other edit, until you press **Resume**.
- **Stop early** gives a short routine for emptying the basket.

## What is proved, and what is only tested

Here are all the page's rules and limits. **Only those under "Proved" are proved**, by `stet prove`.

The proofs are about the page's record of the books, and go by the entered measurements. They say
nothing of a call that panics or runs out of memory. It's only tested that the words, the figures
and the picture match the record, that each button and form does its job, and that the browser saves
the result. In some tests, a volunteer sorts her own shelves by the page's words alone, through
slips, reloads and corrections.

### The moves

The basket is measured like a shelf, and the book in her hand needs no room. A book may wait in the
basket or on another shelf.

**Proved**

- No move overfills a shelf or the basket. A book that just fits is allowed in.
- Every book is always in exactly one place, and a move leaves the others in their order.
- The neighbors that a move names are the very books on either side at that moment, even if they
  will move later.
- Done changes the record by just the move that was shown, and Back takes the last move back. Stop
  early, Carry on, Later, Pause, Resume and Close up move no book.
- While she's following the guide, neither Start nor an edit can wipe out the moves that she has
  made.
- After the last move, Close up keeps the shelves, the basket and the books that are out just as
  they are, and loses no book. Before then it does nothing.

**Checked on every call.** The planner's moves aren't trusted. A small check replays them before the
first is shown, and whenever they're read from storage. It's proved to pass just those that can all
be made, leave the basket empty and, unless she has stopped early, end with the books in order. Its
two exceptions are under "Stopping early" and "Outdated evenings". If the planner's own moves failed
it, planning or Stop early would panic, and none would be shown.

### The order of the books

**Proved**

- Books file by the listed order of the languages, then by author and then by title, in the alphabet
  of the book's language. A book with no author files under its title, and thickness doesn't count.
  The order runs on from one shelf to the next.
- Names file word by word, and words by the order of their letters. The longest letter that fits is
  always taken, so the Czech `ch` isn't read as `c` and `h`.
- An unbroken run of digits is a number. Numbers go by size, and before letters.
- She's told that everything is in order just when the basket is empty, and the shelves have books,
  are in order and aren't overfilled, unless the saved library is damaged.

**Only tested**

- Case and punctuation don't count. Names file as they're typed, so "The" isn't skipped.
- A space, a dash, a slash or a comma ends a word. A comma does no more than that, so "García
  Márquez, Gabriel" files between "García, Ana" and "García, Pedro".
- One to three digits, followed by groups of exactly three that each come after one comma, full stop
  or space, are one number, as in "20,000". A no-break space is a space. So "2.5" is 2 and then 5,
  but "3.141" and "Volume 2 100 Poems" each have one number, whatever was meant.
- An accented letter that the alphabet lacks files as the nearest one that it has: `é` as `e`, and
  `ấ` as `â`, or else as `a`. Any other letter that it lacks files last, and the page points it out.

### Alphabets

In an alphabet, `ch` is one letter, and `a=ä` files two letters as one. One letter can't file as
two, so the supplied French alphabet files `œ` as `o`, and not as `oe`.

**Proved**

- Once its text has been split up and its capitals and marks taken out, an alphabet has just the
  letters that were entered, in that order. One that has a letter twice is refused.

**Only tested**

- Spaces and commas part the letters. If nothing parts them, each character is a letter.
- A full stop, a semicolon, a bracket or a double quotation mark of any style counts as a comma, and
  `<` and `>` are brackets. An apostrophe or a single quotation mark is part of its letter, as in
  the Uzbek `o'`.
- If more than half of the letters are a capital followed by its own small letter, each such pair is
  one letter: `Аа`, `А а`, `CHch`, `Ch ch`, `Aa=Ää`, `Iı İi`. The other letters, such as a lone `ь`,
  are read as usual. In any other alphabet nothing is paired, so the Danish `Å=Aa` keeps its `aa`.
- Letters joined by `=` each count toward that half, and a comma never comes inside a pair. `Ll ll`
  is the one letter `ll`, unless that would leave no `l`, and then it's both.
- The Greek `Σσς`, `Σσ` and `σς` are the one letter `σ` in any alphabet. So is `Σ σ ς`, if the
  alphabet's capitals are paired.
- Nineteen real alphabets come out the same with their capitals and punctuation as without.

### The plan

A book stays put, or is untouched, if it's never picked up, though it may be slid along its shelf.
So the run that stays is the longest one that's in order and also lets the sorted books fit the
shelves.

**Proved**

- The books that are counted as staying put are just the shelved ones that no move picks up. They
  stay on their shelves throughout, and are already in order. Every other book is listed once, with
  where it starts and ends. The figure for the basket is the most that it ever holds.
- No other way of sorting the shelves leaves more books untouched, even with a larger basket, unless
  Tonight warns that the basket is tight. Then none does better by more than the number in the
  warning. **This can fail if copies of a book differ in thickness**, as the next section explains.
- She's only told that the books wouldn't fit if no sequence of moves could sort them, with a basket
  of any size and the copies in any order.
- She's told that the measurements don't add up just when a shelf or the basket is overfilled, and
  just those places are named.

These proofs cover the plan that Tonight shows, and not a whole evening with corrections.

**Only tested**

- A plan is nearly always found. The search may give up where a way exists, or touch more books than
  it had to. That has only been seen with a basket that holds little more than the thickest book, or
  less. Small libraries are compared with a search of every sequence of moves.
- If the search gives up, the page says that the basket "may be" too small, and suggests one that's
  enough. If it warns of a tight basket, a larger one really would spare that many books.

### Copies

Copies are books of one language whose authors and titles file alike. They stand together in any
order, and may run on to the next shelf. Since they may differ in thickness, the page first tries
two simple orders: all the copies as they now stand, with the basket's last, and all of them thinner
first.

**Proved**

- The promise to leave the most books untouched holds among the plans that use a simple order.
  Another order may do better, but only if some copies differ in thickness.

**Only tested**

- The simple order that leaves more books untouched is used, and on a tie it's thinner first.
  However tight the basket, she never does worse than if thinner first were the only choice.
- If neither gives a plan, the page searches every order, so she gets a plan if any fits, basket
  permitting. It plans for the orders that keep the shelved copies most nearly as they stand, up to
  200 with 9 books, 12 with 180 and 3 with 800, and uses the best. So a large library may miss the
  best order, or with a tight basket the only one that works.
- That search has a limit for each title, and any number of titles may have copies. Add one to the
  number of a title's copies of each thickness, and multiply those together. Over 4,096, the page
  gives up, and says that the books "may not fit" unless a simple order fits. So twelve copies are
  always searched, and thirteen that all differ aren't.

### Stopping early

**Proved**

- With a plan, the routine starts from where the books are, and empties the basket. It has no moves
  if the basket is empty, and is never longer than the rest of the plan.
- With no plan, the check passes a routine that only moves the basket's books, if no shelf then has
  room for any that are left. Using different shelves might have made room for more.

**Only tested**

- With a plan, the routine is usually a move or two for each book in the basket, and it may pick up
  a book that was to stay. On packed shelves it collects slivers of room, at up to four more moves
  for each shelf that has one, and twenty such shelves have taken nearly 40 moves.
- If no shortcut is found, it follows the plan until the basket is empty, which may be the whole
  plan. That has been seen with as few as six nearly full shelves of three or four books each.
- With no plan, it takes the basket's books thickest first, and in filing order on a tie. Each goes
  to the right end of the first shelf with room, and those that fit nowhere stay in the basket.
- Once she has stopped, a correction always gets her a routine if the measurements add up. A loan
  may then make room for books that were to stay in the basket, so such a routine can grow.

### Corrections

Not there, It won't go in and Later are corrections, and so are all the edits of one pause, taken
together. After any but Later, the rest of the evening is planned again.

**Proved**

- Not there marks that book as out, and changes nothing else in the library.
- It won't go in changes only that place's width, to what it holds plus the room that she enters. It
  does nothing unless that room is under the book's thickness.
- A pause that changed nothing is no correction, and resumes at the same move.
- Undoing a correction brings back just the books and the moves that she had before it.
- A book that counted as moved still does after a correction.
- Given the rest of her plan, the planner leaves at least as many books untouched as it would from
  scratch. If books have gone and nothing else has changed, it still has a plan, unless the evening
  is outdated.

**Only tested**

- A correction gives the planner the rest of her plan. That's kept if it still works, unless a new
  one moves fewer books, or as many in fewer moves. So marking a book as out never leaves more books
  still to move, in a plan or in its routine for stopping. In a pause, Tonight shows the better
  plan, though with no edit she resumes the old one.
- A correction is kept even if it leaves no plan, and the guide is then paused. Straight after any
  correction, Back reads **Undo correction**.
- Moves are numbered on through corrections. A routine for stopping has its own count, from 1.
- The ending counts each book that she moved all evening once, without those that are out or
  removed. Dragging a book in a pause isn't a move of hers.

### Later

**Proved**

- The move that was showing becomes the last, and the others keep their order, their books and their
  shelves. Every book ends in the same spot as it would have, and she never picks up one that the
  rest of her plan would have left alone.
- Unless the evening is outdated, Later is only refused if a later move takes the same book, or
  would overfill the place where that book is waiting. A refusal changes nothing.

**Only tested**

- Later isn't offered at the last move, at the ending, or in a routine for stopping.
- The move's number and the total stay the same. So a rare move that was only to pass the book
  that's put off is kept, and puts its own book back where it was.
- She's told why a move can't wait. On full shelves, most moves between shelves can't.
- Another correction may forget what was put off.

### Entering books

**Proved**

- Adding, changing, removing, dragging, lending or handing back a book leaves the other books as
  they were, and the last three neither lose nor double it.
- Each book that's added or pasted gets an id of its own, so it isn't mistaken for another.

**Only tested**

- Lengths are kept to the millimeter. A book may be up to 30 cm thick, and a shelf 10 m wide.
- A book that's out takes no room, and is in no plan or count, but it keeps its language from being
  removed. Clear shelves, Load example and a list all replace the books in the basket and Out too.
- A line of a list stands for the known book with its author and title. Failing that, it's the book
  that stood at that spot, if just one of the two names was changed and the other isn't blank. Any
  other line is a new book, which she hasn't moved.
- A list that's being typed is kept as a draft, even through a closed tab, until it's used or
  discarded. The short forms for one book or language ignore a click outside. They're dropped by
  Escape, Close, a reload or another tab's edit.
- In the picture, a drag never opens the book's form, even if it's escaped or ends where it began. A
  finger that rests on a book and leaves it in its place has tapped it.
- A double click on a button counts once. On Undo and Redo, a third quick click and any after it
  each take another step. The guide's buttons and Remove shelf count presses within a third of a
  second as one.

### Saving, and speed

**Only tested**

- The evening is saved at every move, and is the same in every tab. If saved moves fail the check,
  she's told, and shown the shelves as they were before she started, or after her last correction.
- What's saved outlasts a crash. That was only tried by hand, by killing Chromium. With 180 books,
  each correction adds about 2 KB to it, until Close up.
- The page suits a few hundred books. Timed by hand with 800, planning takes about a second after
  each edit or correction, or up to three times that if several orders of the copies have to be
  tried. Later is as quick as Done.

### Outdated evenings

An evening that an older version of the page began carries on from the same move. Some versions
misread an alphabet's capitals, or the marks in alphabets and numbers. An evening whose moves end
out of order for that reason is outdated. The page mends it by planning the remaining moves again.

**Proved**

- The check passes moves that end in such a misread order, and says that they're outdated. A new
  evening's plan always ends in the right order.
- After mending, the books stand where they did, the moves that she has made are kept, and the rest
  end in the right order.
- No move of an outdated evening can be put off, since the books would still end out of order.

**Only tested**

- An evening is mended as soon as its moves would be shown. Back and the counts go on as before.
- It stays outdated if no plan is found, or if it was the capitals that were misread. She's told,
  and the rest is planned after Close up.
- Any correction but Later plans it at once. Only here can a loan add moves or cost her the plan,
  since the right order comes first.

## The code

These are the `.stet` files in site/src.

| Subject | Files |
|-|-|
| Moves | `books` and `bookcase` say where each book is, `directions` names its neighbors, and `route` is the check. |
| The order | `filing` orders the books. `alphabet` reads an alphabet, which `printing` splits up and `capitals` pairs. `spelling` spells a name in it. |
| The plan | `prospect` gives Tonight's verdict. `layout`, `dividing` and `run` choose what stays, and `planner`, `floor`, `search` and `placing` find the moves. |
| Copies | `editions` has the two simple orders, and `reordering` and `packing` find the others. |
| Stopping early | `stopping` and `trading` find the routine, and `stowing` finds the one with no plan. |
| The evening | `evening` is what's saved. `outdated` has the older versions' rules, and mends their plans. |
| Corrections | `correcting` has their rules, `archive` keeps what they replace, and `tally` counts across them. `thinning` carries a plan over a loan, and `postponing` puts a move off. |
| What's entered | `library` holds it, `entry` reads a length, and `listing` and `recognizing` read a list. `presets` and `example` are supplied. |
| The page | `desk` has the state, `wording` has shared phrases, and `clicks` says how a button guards against a double click. `app` shows one of two screens. |
| The first screen | `preparing` has the tabs `tonight`, `shelves` and `alphabets`, which open `book_form`, `listing_form` and `language_form`. |
| The second screen | `guide` shows the moves, and `snags` has the buttons for corrections. |
| The picture | `scene`, `scenery` and `geometry` draw it, and `arranging` drags books in it. |
| Proofs | `untouched` and the files in `lemmas/` are only used by proofs. |

Most tests are in a `.tests` file beside the code that they check. `volunteer`, `pausing` and
`saving` test the whole page, and `walkthrough` follows the example above. `helpers` has the helpers
for tests of the rules, and `pages` has those for tests of the page.

The page uses Stet's look, icons, tabs, dialogs, menus, toasts, combobox, shortcuts, sortable lists,
dragging, code field, drafts and undo. It leaves extra/data_table, since a shelf's books are kept in
an order that's set by dragging, which a table doesn't do. It leaves extra/zoomable, since dragging
in the picture moves a book, and each move has a close-up of its own. Later's refusal isn't a toast,
since those appear in the corner where Done is.
