# Notes

## Rules that always hold

### Who may see and do what
- A visitor sees nothing but the sign-in form. Nobody joins without the owner's invitation, and someone who is disabled is a visitor again.
- A seller sees every buyer and the farm's calendar, and records orders, closures and calls for any buyer. They can add buyers, correct their details and choose their days off.
- A seller can remove only the orders and calls that they entered. The owner can remove anyone's. Anyone can remove a buyer's closure, since a buyer may tell anyone that their plans have changed.
- Only the owner assigns a buyer, hands a follow-up to someone else, calls one off, or reopens one that was lost. Only the owner sees the results, imports orders, changes the farm's calendar, deletes a buyer and manages the team.
- Only the seller who has the follow-up, or the owner, can mark a buyer lost.
- Only the owner, and whoever wrote it, can read why a buyer was lost, so that sellers can be frank. Other sellers only see that the buyer was lost, and a search neither lists nor counts the note for them.
- Nobody records anything under someone else's account.

### The book
- No buyer gets another buyer's name, and no person a colleague's, even if two ask at once or the colleague is only invited or is disabled. Nobody gets a name with nothing visible. Two names are the same if they differ only in capitals, spaces or invisible characters.
- A book that an earlier release saved still opens. Its twins and blank names stay, with all their entries, and their other details can be edited.
- No order or call is dated in the future.
- A buyer who is deleted takes their orders, days off, closures, calls and results with them.
- In "Record orders", an order is saved only for the buyer who was picked. Spacing, typed or saved, never hides a buyer there, and one whose whole name was typed comes first.
- Each line of an import, apart from a heading or a blank one, is read as one order or is reported with its number, so no cell runs over a line break. Nothing is imported while any line is reported.
- An import never changes an existing buyer's details.
- A search changes nothing in the book. Every entry that it lists has all of its words in its note, and none is listed twice.

### The rhythm
- A buyer's usual gap is the median of their last eight gaps between orders.
- A buyer with fewer than three orders is never flagged, and never has an open follow-up.
- A day is left out of a buyer's gaps, and of the silence since their last order, if it's their day off or the farm's, or is in their closure or the farm's. It's left out once, however many of those cover it, and the day of an order always counts. So time off never adds to a silence.
- Every buyer, even a lost one, has at least two days a week that are neither their day off nor the farm's, and the farm keeps two even in an empty book. Closures play no part in this limit. It holds if two people make changes at once, and days off that are saved from an out-of-date screen don't silently undo a colleague's.
- Changing days off or closures never opens, ends or moves a follow-up, undoes a loss, or changes the results.

### Follow-ups
- A buyer has at most one open follow-up.
- An order entered by anyone closes the open follow-up. One that's older than the buyer's last order is refused while the follow-up is open, since it doesn't show that they're back.
- Nothing but an order closes a follow-up as ordered. While that order is in the book, the follow-up keeps its result and isn't opened again. No order is credited to two follow-ups.
- A follow-up whose order was removed gets the first order that ends the silence it was about, if that's dated before the buyer's next follow-up was assigned and didn't close a later one.
- Only an open follow-up can be marked lost, so nobody can do that once an order has closed it. Every loss has a reason, which nobody can rewrite.
- A follow-up that has ended isn't changed. It's only removed with its buyer, or by being reopened for the seller who had it, and only a buyer's latest is reopened.

## Other rules that a user would notice

### Dates and orders
- "Today" is the date in Poland, wherever the server or the reader is.
- A buyer has one order a day at most. No call or closure is dated before the year 2000, just as no order is.
- "Record orders" keeps the date from one order to the next, until midnight.
- "Record orders" offers fifty buyers at most. After any whole name come the names that begin with what was typed, and then the rest. Within each of those, names that are spaced as it was typed come first, and then they go as on the Buyers list.
- In "Record orders", the first Enter, with or without Shift, picks the highlighted buyer, or else the top one, and saves nothing. A second Enter saves, unless a buyer has been highlighted again, but holding the first one down doesn't. In an empty field whose list is closed, Enter picks nobody.

### Names
- People can respell their own name, and be invited again under it. An invitation under a name that's taken sends no mail, and withdrawing one frees its name.
- An owner who's added at start-up is called "Owner", or else the first of "Owner 2", "Owner 3" and so on that's free.
- Twins that an earlier release saved, whether buyers or people, are told apart by their spelling, ignoring capitals and the amount of space around words. Any other spelling counts as a new name, so it's refused while the other twin has it, and one who changes to another name can't take it back. An imported line goes to the twin who is spelled that way, or else to the one who was added first.
- A search, a refusal's buyers and the sellers to assign to are sorted as the Buyers list is. They agree with it on Polish letters, numbers and the usual signs, but may differ on two names that first differ in something rarer, such as an emoji.

### Days off and closures
- Days off have no start date, so they apply to past gaps too, and the farm's calendar applies to buyers who are added later. Every change to days off or closures takes effect at once, and undoing it brings the old figures back. They stop the clock, but don't take back the silence that came before them.
- A closure, a buyer's or the farm's, includes its first and last days. Removing one asks first. The farm's calendar lists the one that starts latest first.
- A buyer's page shows how many of their orders fell on each day of the week, today and in the 83 days before, and marks the farm's days off. One of those can be the buyer's day off as well, and stays so if the farm gives it up. If the buyer has a rhythm, the page also says how many days were left out of each recent gap and of the present silence, wherever any were.
- When the farm's days off are refused, the buyers in the way are named, or the first five and how many more. Six or seven days off are refused for the farm's own sake, and name nobody.
- While the farm is in a closure, the first screen says so, with the reason and the last day. If closures overlap or follow without a break, it gives the last day of them all, and the reason for each that isn't over yet.

### Follow-ups and losses
- A follow-up is only assigned or handed to someone who can sign in. It stays with a seller who is disabled, and is marked so, until the owner hands it over.
- Removing the order that closed a follow-up opens it again, unless another order or follow-up has come since, or fewer than three orders are left. An order has come since even if it's credited to an earlier follow-up. A follow-up that was called off doesn't count as having come since, and leaves nothing in the history or the results.
- A loss whose reason is "Something else" needs a note.
- Reopening a loss erases its reason and note from the history and the results. The owner is first shown both and asked, and is asked again if the loss has changed meanwhile.
- An order from the day of a loss or later puts the buyer back in the book, and an order from before it, entered late, doesn't. A buyer who has an open follow-up isn't lost, even if the order that brought them back has been removed.

### The results
- A period goes by the date of a result's order, and not by when that was entered. That order is found as follows.
  - While the order that closed the follow-up is in the book, it's the buyer's first order while the follow-up was open. If none is dated then, it's their last one before that. When an import closes a follow-up, the buyer's newest line is the order that closed it.
  - Earlier releases didn't save which order closed a follow-up. For those, it's taken to be the last order of that silence which was entered by whoever closed it, is dated no later than the day it closed, and wasn't awaited by a later follow-up. If there's none, it counts as removed.
  - If several follow-ups' orders were removed, the earliest gets an order first, even one that a later follow-up had got in place of its own. The next one's silence begins after that order, and one that gets none has no row.
  - For "Lost, then came back", it's the first order from the day of the loss. That isn't a credit, so a later follow-up can have the same order.
- For "after a call", it doesn't matter who called, whether that was before the assignment, or whether it was logged after the order. A call that nobody answered doesn't count.
- The search on Results finds a reason for a loss by the words that are shown for it, and by no others.

### Importing
- An import matches buyers by name, and adds those who are new. It takes up to 5,000 lines, and leaves out orders that the book already has, and past orders of a buyer whose follow-up stays open. A line that's pasted twice counts as one that the book already had.
- A new buyer takes their spelling from their first line, counting from the top. Their kind comes from their first line where that cell isn't empty, and so, separately, does their town. Dates play no part, and a kind that the import doesn't know counts as Other.
- An import skips a first line whose second cell is a usual heading, such as "Date" or "Data zamówienia".

### Searching the notes
- Anyone on the team can search the notes on orders, calls and losses, however old. Nothing else is searched, such as a buyer's name or details, a closure's reason or an entry's title.
- A search is split into words at any kind of space. A note matches if it has every word, in any order, even inside a longer word.
- A search ignores capitals and the marks on ą ć ę ł ń ó ś ź ż, typed or saved. Any other letter or sign matches only itself, so "cafe" doesn't find "café", and a hyphen doesn't find a dash.
- A search needs two characters apart from spaces, and takes 100 at most in all. Otherwise it says which is wrong, and lists nothing. A letter and its mark are one character.
- A search runs when Search or Enter is pressed, and its results then follow the book. It says how many entries match, and lists the first 50. Within a day, buyers go by name, and one buyer's entries go as in their history. Picking one opens its buyer's page, and Back returns to the same search.
