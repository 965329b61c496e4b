# Reviews

## 2027-01-09, of 6f09c21

Two small bugs. No move overfilled a place, lost a book or named a neighbor that wasn't there.

**Tried** on the built page in Chromium, with a mouse and with emulated touch: Later with Undo
correction, Pause and Stop early; double taps on the guide's buttons and on Not there's Close; keys
in dialogs; two tabs; killing the browser; names with punctuation, numbers and accents; and libraries
of 400 to 2,000 books, which took from half a second to 4 s to plan. Thousands of generated libraries
were also planned and stopped early, about 1,600 of them with moves put off. None panicked. Damaged
or full storage, dragging, and evenings saved by earlier versions were only read, and not tried.

Below, "5: Alice 2" is a 5 cm shelf with a 2 cm book. Unless it says otherwise, the books are English
and have no author, and the basket is 30 cm.

### Bugs

1. **A number with a thousands mark files by its first digits alone.** Use this list:

       Shelf 30
       | 1984 | English | 2
       | 20,000 Leagues Under the Sea | English | 2

   It should say "Everything is in order", as it does for `20000 Leagues`, since README.md says that
   punctuation doesn't count and numbers go by size. It says "1 of 2 books can stay put", has her put
   20,000 Leagues "At the far left, before 1984", and ends with "Every book is in its place". There's
   no warning. `20.000 Meilen unter dem Meer` and `20 000 левги под водата` move before 1984 too, and
   `1,001 Nights` before `101 Dalmatians`.

2. **A double click on Remove shelf removes two shelves.** Enter 30: Alice 2, an empty 40, an empty
   50, and 60: Beloved 2. Under Shelves, double-click shelf 2's Remove with a mouse, 150 ms apart.
   Only the 40 cm shelf should go, since that's the one whose button she pressed. The 50 cm one goes
   too, with no message, so the page's shelf numbers no longer match the bookcase. Undo brings it
   back, if she notices. A double tap by touch removed just one.

### For the owner to decide

README.md names each of these gaps. Each was seen on the page, and could hurt a volunteer.

1. **One returned copy can get a false "the books wouldn't fit".** Enter 5: Alice 2, and 4: Beloved 2,
   Candide 2, with a 3 cm Beloved in the basket. The page says "In order, the books wouldn't fit",
   and tells her to add a shelf or take books out. One move sorts them: Stop early puts that Beloved
   on shelf 1, and after Close up the page says "Everything is in order".
2. **Later is often refused,** though the ticket has no such exception. In the example, 6 of the 11
   moves that offer it say "This move can't wait". She can then only wait, or mark the book as out.
3. **The routine for stopping can be the whole plan.** With the nearly full shelves below and a 15 cm
   basket, Start reshelving and then Stop early gives 28 moves, as many as sorting everything. A
   separate search emptied the basket in 10. README.md said that it took 30 full shelves to see this.

       8.2: J 3.1, X 1.1, U 1.3, F 2.7     8.8: Q 1.5, I 2.2, D 1.5, R 2.2
       11.5: T 4.2, S 3.1, G 2.7           11: B 1.5, P 1.5, C 2.7, V 4.8
       9.3: W 4.2, M 2.5, K 1.3            11.4: O 3.1, H 3.6, A 2.5, N 1.7

   Shelves 1 to 3 are on the left, and 4 to 6 on the right. The basket has L 2.7 and E 2.5.
4. **With no plan, a book can be left in the basket when all would fit.** Enter 9: Emma 5, and
   8: Frank 5, with Alice 3, Beloved 2 and Candide 2 in the basket. Stop early ends with "Not every
   book fits", and Candide stays. Alice fits on shelf 2, and the other two on shelf 1.
5. **Undo correction drops all of a pause's edits for good.** Pause, enter three returns as a list,
   and press Undo correction, which is beside Resume. It doesn't ask, and Redo can't bring them back.

## 2027-01-09, a second review, of bbffe2a

Two more small bugs. The code hasn't changed since the review above, so its findings stand too.

**Tried** on the built page in Chromium, mostly where that review didn't look. Apart from what's
listed below, none of this found a fault.

- Dragging: in the picture by mouse and by emulated touch, with Escape, Undo and a pause, and in the
  lists by mouse and by keys.
- Storage that's full, blocked, cut short or altered, and a list's draft that's older than the shelves.
- Evenings begun in builds of four earlier commits, partway and stopped early, and then corrected and
  finished in this one. A tab left open on an earlier build was refused its save, and erased nothing.
- Double taps that land in a dialog or behind one, double clicks with the processor slowed, the arrow
  keys after the focus is lost, pasted alphabets, and markup in names.
- 600 random libraries of up to 10 books in three alphabets, with no copies and a roomy basket.
  Tonight's verdict and count matched a separate search every time.
- 192 packed libraries of 48 to 250 books, each up to 4.8 cm thick. All got a plan with a basket of
  7.5 cm or more. With 6 cm, 2 of 48 were told that the basket may be too small.

Not tried: another browser, a real phone, a screen reader, or an evening that misread its capitals.

### Bugs

1. **An alphabet that ends in a full stop loses its last letter.** Add a language named Swedish, and
   replace its alphabet with this, as it would be copied from a sentence:

       A, B, C, D, E, F, G, H, I, J, K, L, M, N, O, P, Q, R, S, T, U, V, W, X, Y, Z, Å, Ä, Ö.

   Then use this list:

       Shelf 30
       Strindberg, August | Hemsöborna | Swedish | 2
       Östergren, Klas | Gentlemen | Swedish | 2

   It should say "Everything is in order", as it does without the full stop, or else object to the
   alphabet. She entered Ö last, and SPEC.md says that the order follows the entered alphabet. It says
   "1 of 2 books can stay put", has her put Östergren "At the far left, before Hemsöborna
   (Strindberg)", and ends with "Every book is in its place". There's no warning, not even the one
   about a letter from outside the alphabet. The only sign is the dot in the alphabet's last box,
   "ö.". A Polish alphabet that ends "z, ź, ż." likewise moves Żeromski before Zweig.

2. **Dragging a book in the picture with a mouse often opens "Change this book".** Enter 30: Beloved 2,
   Candide 2, Dracula 2, Alice 2. Drag Alice to the left half of Beloved, and let go. Alice should just
   move, since the hint says to drag a book to move it, and tap to change it. It moves, and its form
   opens too, which blocks the page until she closes it. That happened every time here, and in 5 of 20
   random drags in the example. Nothing is lost. The same drag by touch didn't open the form.

### For the owner to decide

Both follow the page's own rules, but would surprise someone who is looking for a book.

1. **The French alphabet that the page supplies files œ as o,** where French files it as oe. With
   Cœur de chien and then Colomba, she's told to move Colomba to the front. Typed as "Coeur", the two
   are in order. An entered alphabet has no way to say that œ is two letters.
2. **A double surname can split the authors of a single one,** since the comma counts only as a space.
   With "García, Ana", "García, Pedro" and "García Márquez, Gabriel" in that order, she's told to put
   García Márquez between the other two.
