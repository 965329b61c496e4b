# Reviews

## 2027-01-09, of 6f09c21

Two small bugs. No move overfilled a place, lost a book or named a neighbor that wasn't there.

**Tried** on the built page in Chromium, with a mouse and with emulated touch: Later with Undo
correction, Pause and Stop early; double taps on the guide's buttons and on Not there's Close; keys
in dialogs; two tabs; killing the browser; names with punctuation, numbers and accents; and libraries
of 400 to 2,000 books, which took from half a second to 4 s to plan. Thousands of generated libraries
were also planned and stopped early, about 1,600 of them with moves put off. None panicked. Damaged
or full storage, dragging, and evenings saved by earlier versions were only read, and not tried.

Below, "5: Alice 2" is a 5 cm shelf with a 2 cm book. Unless it says otherwise, the books are English
and have no author, and the basket is 30 cm.

### Bugs

1. **A number with a thousands mark files by its first digits alone.** Use this list:

       Shelf 30
       | 1984 | English | 2
       | 20,000 Leagues Under the Sea | English | 2

   It should say "Everything is in order", as it does for `20000 Leagues`, since README.md says that
   punctuation doesn't count and numbers go by size. It says "1 of 2 books can stay put", has her put
   20,000 Leagues "At the far left, before 1984", and ends with "Every book is in its place". There's
   no warning. `20.000 Meilen unter dem Meer` and `20 000 левги под водата` move before 1984 too, and
   `1,001 Nights` before `101 Dalmatians`.

2. **A double click on Remove shelf removes two shelves.** Enter 30: Alice 2, an empty 40, an empty
   50, and 60: Beloved 2. Under Shelves, double-click shelf 2's Remove with a mouse, 150 ms apart.
   Only the 40 cm shelf should go, since that's the one whose button she pressed. The 50 cm one goes
   too, with no message, so the page's shelf numbers no longer match the bookcase. Undo brings it
   back, if she notices. A double tap by touch removed just one.

### For the owner to decide

README.md names each of these gaps. Each was seen on the page, and could hurt a volunteer.

1. **One returned copy can get a false "the books wouldn't fit".** Enter 5: Alice 2, and 4: Beloved 2,
   Candide 2, with a 3 cm Beloved in the basket. The page says "In order, the books wouldn't fit",
   and tells her to add a shelf or take books out. One move sorts them: Stop early puts that Beloved
   on shelf 1, and after Close up the page says "Everything is in order".
2. **Later is often refused,** though the ticket has no such exception. In the example, 6 of the 11
   moves that offer it say "This move can't wait". She can then only wait, or mark the book as out.
3. **The routine for stopping can be the whole plan.** With the nearly full shelves below and a 15 cm
   basket, Start reshelving and then Stop early gives 28 moves, as many as sorting everything. A
   separate search emptied the basket in 10. README.md said that it took 30 full shelves to see this.

       8.2: J 3.1, X 1.1, U 1.3, F 2.7     8.8: Q 1.5, I 2.2, D 1.5, R 2.2
       11.5: T 4.2, S 3.1, G 2.7           11: B 1.5, P 1.5, C 2.7, V 4.8
       9.3: W 4.2, M 2.5, K 1.3            11.4: O 3.1, H 3.6, A 2.5, N 1.7

   Shelves 1 to 3 are on the left, and 4 to 6 on the right. The basket has L 2.7 and E 2.5.
4. **With no plan, a book can be left in the basket when all would fit.** Enter 9: Emma 5, and
   8: Frank 5, with Alice 3, Beloved 2 and Candide 2 in the basket. Stop early ends with "Not every
   book fits", and Candide stays. Alice fits on shelf 2, and the other two on shelf 1.
5. **Undo correction drops all of a pause's edits for good.** Pause, enter three returns as a list,
   and press Undo correction, which is beside Resume. It doesn't ask, and Redo can't bring them back.
