# Reviews

Of the bugs below, only the fourth in each review is still open.

## 9 January 2027, of commit 7bb90a9

I ran the built server, called it directly and through Chromium at desktop and phone sizes, and used scenes where days had to pass. I tried a visitor and a seller on the owner's routes, double presses, an order racing a loss 40 times, a kill during a save, an out-of-date screen, and a loss's note on a shared browser. I also tried the keys in "Record orders", odd and 5,000-line imports, closures from 2000 to 9999, deleting a buyer with 9,800 orders, and searching 208,000 notes (0.06 to 0.15 s). I found nothing wrong with the rhythm, the ranking, the search's matches or who may read what. A search took as long whether or not a hidden note matched.

### Bugs, worst first
A quiet buyer here is one who ordered on 26 January, 2 February and 9 February 2027.

**1. Correcting an order's date by one day erases a seller's result.**
- Input: the quiet buyer Bistro is assigned to Ania on 1 March, and she speaks to them that day. On 2 March she enters an order. They're assigned to Marek on 16 March, and order on 17 March. The results for all time have two rows: Ania, after a call, and Marek, without a call. Ania then corrects her order's date, by removing it and entering it for 3 March.
- Right answer: both rows, with Ania's on 3 March. Bistro still ordered after her call, and 13 days before Marek had them. SPEC.md has the owner see who "ordered again after a call", and NOTES.md says that a follow-up whose order is removed shows "if the buyer orders before another begins".
- What it did: only Marek's row is left, with no warning. It's the same if the new date is entered first. A correction to a day earlier keeps both rows. NOTES.md's rule on which follow-up an order "belongs to" allows this, so those two rules disagree here.

**2. A seller can still take a colleague's name, by adding an invisible character.**
- Input: under "Your account", Marek pastes "Ania" followed by a zero-width space (U+200B), and presses "Change name".
- Right answer: "That name is taken." NOTES.md says that nobody gets a name that someone else has, and the owner asked for that in order to tell whom they're assigning.
- What it did: it saved the name, and the owner's Assign menu then listed "Ania" twice. The server also takes "Ania" with a soft hyphen (U+00AD), a direction mark (U+200E) or a Cyrillic А, "Owner" with a soft hyphen, and a name that shows as blank (U+2800). A buyer can be added twice with U+200E too.

**3. Two names that differ only in spacing become two buyers, so one who is ordering looks quiet.**
- Input: "Kurka Sp. z o.o." ordered 34, 27 and 20 days ago. The owner imports orders from 13 and 6 days ago for "Kurka Sp. z o. o.".
- Right answer: one buyer, on rhythm. NOTES.md says "No two buyers have the same name, ignoring capitals and spacing", and both spellings are common.
- What it did: the preview listed a new buyer, with its usual advice to check for second spellings. After the import there were two, and the first was on the quiet list at 2.8×. "P. H. U. Kurka" can likewise be added beside "P.H.U. Kurka", and "Bar-Grill" beside "Bar - Grill". A doubled space is caught.

**4. Handing a follow-up over rewrites the buyer's history.**
- Input: a quiet buyer is assigned to Ania on 1 March, and handed to Marek on 11 March.
- Right answer: the history doesn't say that Marek got them on 1 March, since he didn't. NOTES.md gives him the result, but says nothing of changing the past entry.
- What it did: "1 Mar 2027 Assigned to Ania" became "1 Mar 2027 Assigned to Marek". Nothing shows that Ania had them, so Marek seems to have left them uncalled for ten days.

**5. In "Record orders", Shift+Enter picks the top buyer, and not the highlighted one.**
- Input: the book has Bar, Bar Kurka and Bar Rydz. Type "Ba", press Down to move to Bar Kurka, and press Shift+Enter and then Enter.
- Right answer: an order for Bar Kurka, as with a plain Enter.
- What it did: it picked Bar, and saved the order for them. The field did show "Bar" between the two presses.

### For the owner to decide
I saw each of these. The first three are as NOTES.md says.
- **A buyer who ordered yesterday can stay lost.** Ania marks them lost today, and Marek then enters yesterday's order. He's only told "Order saved". They stay lost, in the book and in the results, and aren't flagged until they order again.
- **A call that's made after the order counts as winning it,** if it's on the same day. So a thank-you call turns "without a call" into "after a call".
- **A second order on one day is refused with its note,** so a search won't find what was asked for.
- **A follow-up that's called off doesn't count as having "come since".** Ania's is closed by an order, Marek's is later called off, and that order is removed. Ania's then opens again, though NOTES.md can be read as ruling that out.
- **An import takes any third and fourth cells.** `Bar;10.12.2026;20.12.2026;30.12.2026` is one order, from a new buyer whose town is a date. The preview gives the count of orders, but not the town.
- **Escape, or a click outside "Log a call", throws away the typed note** without asking.
- **A search's order within a day differs from the Buyers list's** for a name with a no-break space or "№". It agreed on Czech, German, Nordic, Vietnamese and Cyrillic letters, and this seems harmless.

## 9 January 2027, second review, of commit 1a129d2

The code is the same as in the review above, so its bugs are still there. I looked where it didn't, on the built server and in Chromium at desktop and phone sizes.

I found nothing wrong with:
- **Accounts,** with a real mail relay: repeated and withdrawn invitations, old links, two owners demoting each other at once 20 times, demoting and disabling someone whose screens are open, and restarts with other values of ADMIN_EMAIL.
- **Upgrading** from commit 1c938ce. The book, the results, the sessions and a pending invitation all came through. That release then refused the data once it had days off and a farm closure.
- **Saving from the page** on a slow network or offline, after a restart, while a colleague edits the same details or days off, or with Back pressed during a question.
- **The tables'** sorting and filters, odd addresses, HTML in a name, and a browser in another time zone.
- **What README.md says isn't proved about removals.** Removing a call, a closure or a buyer left the other entries alone.

I couldn't try a backup, since `stet deploy docker` needs a tool that wasn't installed.

### Bugs, worst first

**1. An import drops a new buyer's kind and town, unless they're on the buyer's newest line.**
- Input: the owner imports these lines, for a buyer who isn't in the book.

      Bistro Kurka; 01.12.2026; restaurant; Tarnów
      Bistro Kurka; 08.12.2026
      Bistro Kurka; 15.12.2026

- Right answer: a restaurant in Tarnów. The screen asks for "the buyer, the date, and if you like their kind and town", and no line says otherwise.
- What it did: it said "Imported 3 orders.", and saved the buyer as "Other" with no town. A later import doesn't fill those in, so each such buyer has to be corrected by hand. The name can change too: with "Bistro Rydz" on 1 December and "BISTRO  RYDZ" on 8 December, the preview showed the first spelling, and the second was saved.

**2. The search on Results finds nobody for six of the eight reasons for a loss.**
- Input: one buyer is lost for each reason. On Results, the owner types "Closed for good" in the search above "Buyer by buyer".
- Right answer: the buyer whose row says "Closed for good". SPEC.md has the owner see who was lost "with their reasons", and that column has no filter, so the search is the way to list them.
- What it did: it listed nobody, while the chart above counted one. So did "Went to another supplier", "Deliveries", "Dropped mushrooms", "Couldn't be reached" and "Something else". "Price" and "Quality" work, so the owner has cause to trust an empty answer. "shut" and "menu", which aren't on the screen, each find a buyer.

**3. "Record orders" says that a buyer isn't there, because of a space.**
- Input: the book has Karczma. A seller types "Karczma " with a space after it, as a phone's keyboard does when a word is picked, and presses "Save order".
- Right answer: Karczma is offered. NOTES.md has names be the same whatever their spacing, and the Buyers list's search finds them from the same text.
- What it did: it said "No buyer has that name.", and then refused to save with "Choose one of the options." Enter does pick them. "Lipami " likewise misses Restauracja Pod Lipami. A buyer who was saved with a doubled space shows as "Bistro Rydz", but isn't offered when that's typed.

**4. A long phone entry pushes the navigation off a phone's screen.**
- Input: a buyer's phone is "+48 600 100 200 (szef kuchni), +48 14 621 33 44 (biuro)", which is 55 of the 100 characters allowed. They're assigned to Ania, who opens Follow-ups on a screen 360 pixels wide.
- Right answer: the page fits the screen. README.md says that most of the work is done on a phone.
- What it did: the entry ran off the card and the screen, the page became 405 pixels wide, and the bar with Quiet, Follow-ups and Buyers was out of view below it. With a slightly longer entry, the buyer's own page did the same.

### For the owner to decide
I saw each of these.
- **Entering the Christmas closure can flag a buyer who is on time.** One ordered on three Mondays: 21 December, 28 December and 4 January. Once the farm's closures of 24 to 27 December and 31 December to 1 January were entered, their usual gap fell from 7 days to 4. They were then "Running late" on Saturday 9 January, two days before their next Monday. This follows SPEC.md, and README.md warns of it.
- **An import takes the quotation marks off a name that's wholly inside them,** even between tabs. The book's `"Pod Lipami"` then gets a twin, `Pod Lipami`, who has the new orders. The preview does list the twin as new.
- **An import refuses a last cell that's quoted after a semicolon and a space,** with a misleading reason. For `Bar; 01.12.2026; restaurant; "Nowy Sącz"` alone, it says "it needs a buyer and then a date". The same line without the spaces is read.
- **An order that's pasted twice is reported as one "that the book already had",** even for a new buyer.
- **Two phone numbers become one link.** "600 100 200 / 601 300 400" links to `tel:600100200%2F601300400`, so the second can't be tapped. I didn't try it on a real phone.
- **Back throws away a note that's being typed** in "Log a call", without asking. A reload offers the text back. Back from a buyer also clears the search on Results.
- **The first screen is slow with 800 flagged buyers,** as an import of years of former buyers could give. With Chromium slowed four times, to stand in for a phone, it took about 7 s to load and 3 s to open "Log a call".
