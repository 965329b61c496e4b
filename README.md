# Beach Library Reshelving Guide

A web page that leads a volunteer through putting a jumbled outdoor library back in order, one move
at a time, touching as few books as it can. It has no server, and keeps everything in the browser,
where it outlasts a crash. It's written in Stet, whose pages are experimental. It has only been
tried in Chromium.

    stet run --watch    # serves it at http://127.0.0.1:8080
    stet release        # writes the site to site/dist

## Using it

The first visit shows an example, which you can reshelve straight away.

1. Under **Shelves**, enter the widths of the basket and the shelves, and the books as they stand.
   Add them one by one, paste a list, or drag them about in the picture. Returns go in the basket.
   Open a book that's on loan and **Mark as out**. **Handed back** then puts it in the basket.
2. Under **Alphabets**, put the languages in order and check each one's letters. `ch` is one letter,
   and `a=ä` files two letters as one. Capitals may be included, as in `Аа Бб Вв`.
3. **Tonight** says how many books can stay put, and flags the rest. Press **Start reshelving**, and
   **Done** (or →) after each move. **Back** (or ←) is for a Done that you didn't mean. If a visitor
   is in the way, **Later** makes that move the last of the evening, and shows the next.
4. If the directions stop being true, correct them. **Not there** marks a book that the move names
   as out, and **It won't go in** corrects a width. **Pause** opens the three tabs for any other
   edit, until you **Resume**. The rest is planned again, and Back reads **Undo correction**.
5. **Stop early** gives a short routine for emptying the basket. If there's no plan, it shelves the
   books that fit. **Close up** keeps the books as they then stand, for next time.

## The rules that it keeps

**Proved**, by `stet prove`. The proofs are about the page's record of the books, and go by the
entered measurements. That the words and the picture match the record, that each button does its own
job, and that the browser saves the result, is only tested. The proofs say nothing of a call that
panics or runs out of memory.

*The moves*

- No move overfills a shelf or the basket. A book that just fits is allowed in.
- Every book is always in exactly one place, and a move leaves the others in their order.
- The neighbors in a move's directions are the very books on either side, where it's taken from and
  where it's put.

*The order*

- Books file by the listed order of the languages, and then by author and title, with names spelled
  in the alphabet that was entered for the book's language. Thickness is no part of the order.
- She's told that everything is in order just when the basket is empty, and the shelves have books,
  are in that order and aren't overfilled, unless the saved library is damaged.
- An alphabet has just the letters that were entered, in that order. One that has a letter twice is
  refused.
- Names file word by word, and words by the order of their letters. The longest letter that fits is
  always taken, so the Czech `ch` isn't read as `c` and `h`.
- Numbers go by size and before letters. That's proved for an unbroken run of digits. Taking the
  marks out of "20,000" to make it one is only tested.
- These proofs stop at the handling of Unicode, which is only tested: ignoring case, splitting the
  entered alphabet at its spaces and marks or into characters, pairing its capitals with their small
  letters, finding an accented letter's nearest one, and which marks end a word.

*The books that stay put*

- The books that are counted as staying put are just the shelved ones that no move picks up. They
  stay on their shelves throughout, and are already in order. Every other book is listed once, with
  where it starts and ends. The figure for the basket is the most that it ever holds.
- No other way of sorting the shelves leaves more books untouched, even with a larger basket, unless
  Tonight warns that the basket is tight. Then none does better by more than the number in the
  warning. That a larger basket really would spare that many is only tested.
- **That rule can fail if copies of a book differ in thickness.** It's proved for just the two
  simple orders of the copies: all as they now stand, with the basket's last, and all thinner first.
  A third order may leave more books untouched.
- She's only told that the books wouldn't fit if no sequence of moves could sort them, with the
  copies in any order and a basket of any size.
- All this is about the plan that Tonight shows, from where the books then stand. It isn't proved of
  a whole evening with corrections, and a routine for stopping may pick up a book that was to stay.
- She's told that the measurements don't add up just when a shelf or the basket is overfilled, and
  just those places are named.

*The evening*

- Done changes the record of where the books stand by just the move that was shown, and Back takes
  the last move back. Stop early, Carry on, Pause, Resume and Close up move no book.
- With a plan, Stop early's routine starts from where the books are, and empties the basket. It has
  no moves if the basket is empty. It's never longer than the rest of the plan, but can be as long.
- After the last move, Close up keeps the shelves and the basket exactly as that move left them, keeps
  Out, and loses no book. Before then it does nothing.
- While she's following the guide, neither Start nor an edit can wipe out the moves that she has made.
- When an outdated evening (see below) is planned anew, the books stand where they did, the moves that
  she has made are kept, and the rest end in the right order. When it's planned anew is only tested.
- Adding, changing, removing, dragging, lending or handing back a book leaves the other books as they
  were, and the last three neither lose nor double it. Each book that's added or pasted gets an id of
  its own, so it isn't mistaken for another.

*Corrections*

- **Not there** marks that book as out, and changes nothing else in the library.
- **It won't go in** changes only that place's width, to what it holds plus the room that she enters.
  It does nothing unless that room is under the book's thickness.
- A pause that changed nothing resumes at the same move.
- **Later** moves no book. The move that was showing becomes the last, and the others keep their
  order, their books and their shelves. Every book ends in the same spot as it would have, and she
  never picks up one that the rest of her plan would have left alone.
- Where Later is offered, it's only refused if a later move takes the same book, or would overfill
  the place where that book is waiting, or if the evening is outdated. It then
  changes nothing. When it's offered, and that the move's number and the total stay, is only tested.
- Undoing a correction brings back just the books and the moves that she had before it. When Back
  offers to undo is only tested.
- A book that counted as moved still does after a correction. Working out which books she moved is
  only tested.
- Given the rest of her plan, the planner leaves at least as many books untouched as it would from
  scratch. If books have gone and nothing else has changed, it still has a plan, unless the evening is
  outdated. That a correction gives it the rest of her plan, and then follows its answer, is only
  tested.

**Checked as it runs.** The planner's moves aren't trusted. A small check replays them before the
first is shown, and again whenever they're read from storage. It's proved to pass just those that can
all be made, leave the basket empty and, unless she has stopped early, end with the books in order.
There are two exceptions:

- A routine with no plan passes if it only moves the basket's books, and no shelf then has room for
  any that are left. Putting them on different shelves might have made room for more.
- Earlier versions of the page misread an alphabet's capitals, or the marks in alphabets and numbers.
  An evening that one began passes if it ends in that misread order, and is then *outdated*. It's
  proved that a new evening's plan ends in the right order.

If saved moves fail the check, she's told, and shown the shelves as they were before she started, or
after her last correction. If the planner's own moves failed it, planning or Stop early would panic,
and none would be shown.

**Only tested:**

- A plan is found. No proof stops the planner from saying that the basket may be too small, or that
  the books may not fit. Packing shelves is a hard problem, so the search may give up where a way
  exists, or touch more books than it had to. That has only been seen with a basket that holds little
  more than the thickest book, or less. Small libraries are compared with a search of every possible
  sequence of moves. The basket that the page then suggests is tested to be enough.
- If the books fit with the copies in some order, she gets a plan, basket permitting and within the
  limit below. Where neither simple order gives one, small libraries get the best of any order.
  Larger ones may not, and with a tight basket may miss the one order that works.
- However tight the basket, letting copies stand in any order never loses a plan that putting the
  thinner first would find, or leaves fewer books untouched.
- An alphabet is the same with its capitals and punctuation as without. Nineteen real ones are tried,
  printed in each of the ways below.
- Marking a book as out never leaves more books still to move, in a plan or in its routine for
  stopping. Random evenings with visitors check that, and compare the moves' numbers and the ending's
  count with her own memory.
- The order in which the routine with no plan takes the books, and where it puts them.
- Which known book each line of a list stands for.
- The routine for stopping is short. It's usually a move or two for each book in the basket. On
  packed shelves it has to collect slivers of room, at up to four more moves for each shelf that has
  one, and twenty such shelves have taken nearly 40 moves. If no shortcut is found, it follows the
  plan until the basket is empty, which may be the whole plan. That has been seen with as few as six
  nearly full shelves of three or four books each.
- All that the page shows and does: its words, figures, picture, forms, pasted lists, dragging,
  saving, other tabs and Undo. In one test, a volunteer who knows only the page's words sorts her own
  shelves, through slips, reloads and early nights, and in others, through loans and returns, or
  while putting moves off. Outlasting a crash was tried by hand, by killing Chromium. The tests only
  check where the evening is saved.

## What was decided where the brief is silent

- Books file by language, then author, then title, and run on from one shelf to the next. A book
  with no author files under its title.
- Copies are books of one language whose authors and titles file alike. They stand together in any
  order, and may run on to the next shelf. Finding their best order is a packing problem, so two
  simple ones are tried first: all as they now stand, and all thinner first. The plan that leaves more
  books untouched is used, and on a tie it's thinner first.
- If neither gives a plan, the page searches every order of the copies for those that fit. It plans
  for some that keep the shelved copies most nearly as they stand, and uses the best: up to 200
  orders with 9 books, 12 with 180, and 3 with 800.
- **That search has a limit for each title.** Add one to the number of its copies of each thickness,
  and multiply those together. Over 4,096, the page gives up. Unless a simple order fits, it then says
  that the books "may not fit". So twelve copies of a title are always searched, and thirteen that all
  differ aren't. Any number of titles may have copies.
- Names file word by word, as they're typed, so enter "Surname, first name". Case and punctuation
  don't count, numbers go by size and before letters, and "The" isn't skipped.
- One to three digits, followed by groups of exactly three that each come after one comma, full stop
  or space, are one number. A no-break space is a space. Any other runs of digits are numbers of
  their own, so "2.5" is 2 and then 5. A name can't always show what was meant, and this one rule
  also makes one number of "3.141" or "Volume 2 100 Poems".
- **Two limits of the filing.** An alphabet can't make one letter file as two, so the supplied French
  one files `œ` as `o`, and not as `oe`. And a comma only ends a word, so a double surname can split
  the authors of a single one: "García Márquez, Gabriel" files between "García, Ana" and "García,
  Pedro".
- If more than half of an alphabet's letters are a capital followed by its own small letter, each
  such pair is one letter: `Аа`, `А а`, `CHch`, `Ch ch`, `Aa=Ää`, `Iı İi`. Its other letters, such
  as a lone `ь`, are read as usual. In any other alphabet nothing is paired, so the Danish `Å=Aa`
  keeps its `aa`. Letters joined by `=` each count toward the half, and a comma never comes inside a
  pair. `Ll ll` is the one letter `ll`, unless that would leave no `l`. Then it's both.
- In an alphabet, a full stop, a semicolon, a bracket or a double quotation mark of any style counts
  as a comma. `<` and `>` are brackets. An apostrophe or a single quotation mark is part of its
  letter, as in the Uzbek `o'`. Greek's `Σσς`, `Σ σ ς`, `Σσ` and `σς` are the one letter `σ`, in any
  alphabet.
- An accented letter that the alphabet lacks files as the nearest one that it has: `é` as `e`, and
  `ấ` as `â`, or else as `a`. Any other letter that it lacks files last, and the page points it out.
- A book is untouched if it's never picked up. It may be slid along its shelf. So the run that stays
  is the longest one that's in order and also lets the sorted books fit the shelves.
- The basket is measured like a shelf, in centimeters of spines. The book in her hand needs no room.
  A book may also wait on another shelf.
- The neighbors named are those there at that moment, even if one of them will move later.
- With a very small basket, the planner may give up where a way exists. The page then says that the
  basket "may be" too small, and suggests one that works.
- An evening that an earlier version of the page began carries on from the same move. If its moves
  end out of order because of the marks in an alphabet or a number, the remaining ones are planned
  anew as soon as they'd be shown. Back and the counts go on as before.
- If that finds no plan, or it was an alphabet's capitals that were misread, the evening stays
  outdated. She's told, and the rest is planned after Close up. Any correction but Later plans it at
  once, in the right order. Only there can a loan add moves or cost the plan, since the brief's rule
  about the final order comes first.
- A double click on a button counts once, even on Undo and Redo. There, a third quick click and any
  after it each take another step. The guide's buttons count presses within a third of a second as
  one.
- In the picture, a drag never opens the book's form, even if it's escaped or ends where it began. A
  finger that rests on a book and leaves it in its place has tapped it.
- A list that's being typed is kept as a draft, even through a closed tab, until it's used or
  discarded. The short forms for one book or language ignore a click outside. They're dropped by
  Escape, Close, a reload or another tab's edit.
- A book that's out takes no room, and is in no plan or count, but it keeps its language from being
  removed. Clear shelves, Load example and a list all replace the basket's books and Out too.
- The basket's books never count as staying put. As they stand, its copies are after the shelves'.
- One pause is one correction, and none if nothing changed. A correction changes only what she said,
  and never forgets a move. It's kept even if it leaves no plan, and the guide is then paused.
- Later is a correction that plans nothing anew. The other moves keep their order, their books and
  their shelves, and the move's number and the total stay the same. It isn't offered at the last
  move, at the ending, or in a routine for stopping. Another correction may forget what was put off.
  Very rarely, a move was only to take its book past the one that's put off. It's kept all the same,
  and puts its book back where it was.
- **Some moves can't be put off.** Later then changes nothing, and says why. That's so if a later move
  needs the room that this one frees, since no move may overfill a shelf or the basket, or if the same
  book moves again, since it wouldn't be where that move takes it from. On full shelves that's most
  moves between shelves. Nor can a move wait in an outdated evening: its moves end out of order, and
  planning anew could pick up books that were to stay.
- After any other correction, the rest is planned at least as well as if she had just entered the
  books so. The rest of her old plan is kept if it still works, unless a new one moves fewer books,
  or as many in fewer moves. So marking a book as out never costs her the plan, or leaves more books
  still to move. In a pause, Tonight shows the better of the two, though with no edit she resumes the
  old one.
- Moves are numbered on through corrections. A routine for stopping has a count of its own, which
  begins at 1. The ending counts the whole evening, each book once, without those that are out or
  removed. Dragging a book in a pause isn't a move of hers.
- A line of a list stands for the known book with its author and title. Failing that, it's the book
  that stood at that spot, if just one of the two names was changed and the other isn't blank. Any
  other line is a new book, which she hasn't moved.
- With no plan, Stop early takes the basket's books thickest first, and in filing order on a tie,
  each to the right end of the first shelf with room. Those that fit nowhere stay in the basket.
- Once she has stopped, a correction always gets her a routine if the measurements add up. A loan may
  then make room for books that were to stay in the basket, so such a routine can grow.
- Lengths are kept to the millimeter. A book may be up to 30 cm thick, and a shelf 10 m wide.
- It suits a few hundred books. With 800, planning takes about a second after each edit or correction,
  or up to three times that if several orders of the copies have to be tried. Later is as quick as
  Done. With 180 books, each correction, Later too, adds about 2 KB to what's saved, until Close up.

## The code, in site/src

| | |
|-|-|
| The rules | `bookcase`, `directions`, `route`, `filing`, `alphabet`, `capitals`, `printing`, `evening` |
| Corrections | `correcting` has their rules, `archive` keeps what they replace, and `tally` counts across them. `thinning` carries a plan over, and `postponing` puts a move off |
| What only proofs use | `spelling` has the rules that `alphabet` is held to. `untouched` and `lemmas/` show that the books which stay are in order, and as many as can be, that no order which fits is missed, and that a plan outlasts a loan or a move that's put off |
| The planner | `layout`, `editions`, `dividing` and `run` choose what stays, and `reordering` and `packing` find other orders of the copies. `planner`, `floor`, `search` and `placing` find the moves, and `stopping` and `trading` the routine. `stowing` is the routine with no plan |
| What's entered | `library`, `listing`, `recognizing`, `entry`, `presets` |
| The page | `desk` has the state. `preparing` and `guide` are the two screens, `snags` has the guide's corrections, and `scene` is the picture |

The page uses Stet's look, icons, tabs, dialogs, menus, toasts, combobox, shortcuts, sortable lists,
dragging, code field, drafts and undo. It leaves extra/data_table, since a shelf's books are kept in an order
that's set by dragging, which a table doesn't do. It leaves extra/zoomable, since dragging in the
picture moves a book, and each move has a close-up of its own. Later's refusal isn't a toast, since
those appear in the corner where Done is.
