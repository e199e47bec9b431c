# Reviews

## 9 January 2027, of commit 7bb90a9

I ran the built server, called it directly and through Chromium at desktop and phone sizes, and used scenes where days had to pass. I tried a visitor and a seller on the owner's routes, double presses, an order racing a loss 40 times, a kill during a save, an out-of-date screen, and a loss's note on a shared browser. I also tried the keys in "Record orders", odd and 5,000-line imports, closures from 2000 to 9999, deleting a buyer with 9,800 orders, and searching 208,000 notes (0.06 to 0.15 s). I found nothing wrong with the rhythm, the ranking, the search's matches or who may read what. A search took as long whether or not a hidden note matched.

### Bugs, worst first
A quiet buyer here is one who ordered on 26 January, 2 February and 9 February 2027.

**1. Correcting an order's date by one day erases a seller's result.**
- Input: the quiet buyer Bistro is assigned to Ania on 1 March, and she speaks to them that day. On 2 March she enters an order. They're assigned to Marek on 16 March, and order on 17 March. The results for all time have two rows: Ania, after a call, and Marek, without a call. Ania then corrects her order's date, by removing it and entering it for 3 March.
- Right answer: both rows, with Ania's on 3 March. Bistro still ordered after her call, and 13 days before Marek had them. SPEC.md has the owner see who "ordered again after a call", and NOTES.md says that a follow-up whose order is removed shows "if the buyer orders before another begins".
- What it did: only Marek's row is left, with no warning. It's the same if the new date is entered first. A correction to a day earlier keeps both rows. NOTES.md's rule on which follow-up an order "belongs to" allows this, so those two rules disagree here.

**2. A seller can still take a colleague's name, by adding an invisible character.**
- Input: under "Your account", Marek pastes "Ania" followed by a zero-width space (U+200B), and presses "Change name".
- Right answer: "That name is taken." NOTES.md says that nobody gets a name that someone else has, and the owner asked for that in order to tell whom they're assigning.
- What it did: it saved the name, and the owner's Assign menu then listed "Ania" twice. The server also takes "Ania" with a soft hyphen (U+00AD), a direction mark (U+200E) or a Cyrillic А, "Owner" with a soft hyphen, and a name that shows as blank (U+2800). A buyer can be added twice with U+200E too.

**3. Two names that differ only in spacing become two buyers, so one who is ordering looks quiet.**
- Input: "Kurka Sp. z o.o." ordered 34, 27 and 20 days ago. The owner imports orders from 13 and 6 days ago for "Kurka Sp. z o. o.".
- Right answer: one buyer, on rhythm. NOTES.md says "No two buyers have the same name, ignoring capitals and spacing", and both spellings are common.
- What it did: the preview listed a new buyer, with its usual advice to check for second spellings. After the import there were two, and the first was on the quiet list at 2.8×. "P. H. U. Kurka" can likewise be added beside "P.H.U. Kurka", and "Bar-Grill" beside "Bar - Grill". A doubled space is caught.

**4. Handing a follow-up over rewrites the buyer's history.**
- Input: a quiet buyer is assigned to Ania on 1 March, and handed to Marek on 11 March.
- Right answer: the history doesn't say that Marek got them on 1 March, since he didn't. NOTES.md gives him the result, but says nothing of changing the past entry.
- What it did: "1 Mar 2027 Assigned to Ania" became "1 Mar 2027 Assigned to Marek". Nothing shows that Ania had them, so Marek seems to have left them uncalled for ten days.

**5. In "Record orders", Shift+Enter picks the top buyer, and not the highlighted one.**
- Input: the book has Bar, Bar Kurka and Bar Rydz. Type "Ba", press Down to move to Bar Kurka, and press Shift+Enter and then Enter.
- Right answer: an order for Bar Kurka, as with a plain Enter.
- What it did: it picked Bar, and saved the order for them. The field did show "Bar" between the two presses.

### For the owner to decide
I saw each of these. The first three are as NOTES.md says.
- **A buyer who ordered yesterday can stay lost.** Ania marks them lost today, and Marek then enters yesterday's order. He's only told "Order saved". They stay lost, in the book and in the results, and aren't flagged until they order again.
- **A call that's made after the order counts as winning it,** if it's on the same day. So a thank-you call turns "without a call" into "after a call".
- **A second order on one day is refused with its note,** so a search won't find what was asked for.
- **A follow-up that's called off doesn't count as having "come since".** Ania's is closed by an order, Marek's is later called off, and that order is removed. Ania's then opens again, though NOTES.md can be read as ruling that out.
- **An import takes any third and fourth cells.** `Bar;10.12.2026;20.12.2026;30.12.2026` is one order, from a new buyer whose town is a date. The preview gives the count of orders, but not the town.
- **Escape, or a click outside "Log a call", throws away the typed note** without asking.
- **A search's order within a day differs from the Buyers list's** for a name with a no-break space or "№". It agreed on Czech, German, Nordic, Vietnamese and Cyrillic letters, and this seems harmless.
