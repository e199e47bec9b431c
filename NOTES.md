# Notes

## Open questions
- Should an order that a follow-up got in place of a removed one be safe from an earlier follow-up? Today only the order that closed it is. Say that Marek's was closed by an order for 17 March, and he enters one for 10 March and then removes the first. If Ania then removes the order that closed her earlier follow-up, she gets 10 March, and Marek has no row until she enters her own again.
- Should a follow-up reopen when its order is removed, if the only order since is one that an earlier follow-up got? Today it stays closed, with no row, and the owner can assign the buyer again once they're flagged.
- Should "Lost, then came back" count as being credited with an order? Today it doesn't, so if the order that brought a lost buyer back is removed, their next can date both that row and a later follow-up's.

## Rules that always hold

### Who may see and do what
- A visitor sees nothing but the sign-in form. Nobody joins without the owner's invitation, and someone who is disabled is a visitor again.
- A seller sees every buyer, and records orders, closures and calls for any of them. They can add buyers, correct their details and choose their days off.
- Everyone on the team can read the farm's calendar, which is its weekly days off and its closures. Only the owner changes it.
- A seller can remove only the orders and calls that they entered. The owner can remove anyone's. Anyone can remove a closure, since a buyer may tell anyone that their plans have changed.
- Only the owner assigns a buyer, hands a follow-up to someone else, calls one off, or reopens one that was lost.
- Only the seller who has the follow-up, or the owner, can mark a buyer lost.
- Only the owner sees the results, imports orders, deletes a buyer and manages the team.
- Only the owner, and whoever wrote it, can read why a buyer was lost, so that sellers can be frank. Other sellers only see that the buyer was lost. So a search neither lists nor counts a loss's note for them.
- Nobody records anything under someone else's account.
- A buyer who is deleted takes their orders, days off, closures, calls and results with them.

### Names
- Two names are the same if they differ only in capitals, spaces anywhere, or invisible characters.
- No buyer gets another buyer's name, and no person a colleague's, even if two ask for it at once. People who are invited or disabled count.
- No buyer or person gets a name with nothing visible, and an import reports a line that has one.
- A book that an earlier release saved still opens. Its twins and blank names stay, with all their entries, and their other details can be edited.

### The rhythm
- A buyer's usual gap is the median of their last eight gaps between orders.
- A day is left out of a buyer's gaps, and of the silence since their last order, if it's their day off or the farm's, or is in their closure or the farm's. It's left out once, however many of those cover it. The day of an order always counts.
- Days off and closures, the buyer's or the farm's, never add to a silence.
- A buyer with fewer than three orders is never flagged, and never has an open follow-up.
- No order or call is dated in the future.

### Days off and the farm's calendar
- Every buyer, even a lost one, has at least two days a week that are neither their day off nor the farm's, even if two people make changes at once. The farm keeps two days too, even in an empty book. Closures play no part in this limit.
- Someone who saves days off from an out-of-date screen doesn't silently undo a colleague's change.
- Changing days off or closures never opens, ends or moves a follow-up, undoes a loss, or changes the results.

### Follow-ups
- A buyer has at most one open follow-up.
- An order entered by anyone closes the open follow-up. One that's older than the buyer's last order is refused while the follow-up is open, since it doesn't show that they're back.
- Only an open follow-up can be marked lost, so nobody can do that once an order has closed it.
- Nothing but an order closes a follow-up as ordered, and it isn't opened again while that order is in the book.
- Every lost buyer has a reason, which nobody can rewrite.
- A follow-up that has ended isn't changed. It's only removed with its buyer, or by being reopened for the seller who had it, and only a buyer's latest is reopened.
- A follow-up keeps its result while the order that closed it is in the book, and no order is credited to two.
- A follow-up whose order was removed gets the first order that ends the silence it was about, if that's dated before the buyer's next follow-up was assigned and didn't close a later one.

### Recording orders
- In "Record orders", an order is saved only for the buyer who was picked.
- Spacing, typed or saved, never hides a buyer there, and one whose whole name was typed comes first.

### Importing
- Each line of an import, apart from a heading or a blank one, is read as one order or is reported with its number. Nothing is imported while any line is reported.
- No cell runs over a line break, in any column, so a quoted cell has to be closed on its own line.
- An import never changes an existing buyer's details.

### Searching the notes
- Every entry that a search lists has all of its words in its note, and none is listed twice.
- Searching changes nothing in the book.

## Other rules that a user would notice
- "Today" is the date in Poland, wherever the server or the reader is.
- "Record orders" keeps the date from one order to the next, until midnight.
- In "Record orders", the first Enter, with or without Shift, picks the highlighted buyer, or else the top one, and saves nothing. A second Enter saves, unless a buyer has been highlighted again, but holding the first one down doesn't. In an empty field whose list is closed, Enter picks nobody.
- After any whole name, "Record orders" offers the names that begin with what was typed, and then the rest. Within each of those, names that are spaced as it was typed come first.
- A buyer has one order a day at most. No order, call or closure is dated before the year 2000.
- A change of name or an invitation is refused, and no mail goes out, if the name is taken. People can respell their own name, and be invited again under it. Withdrawing an invitation frees its name.
- Twins that an earlier release saved, whether buyers or people, can change their name's capitals and the amount of space around its words. Any other spelling counts as a new name, so it's refused while the other twin has it. One who changes to another name can't take it back.
- An imported line that fits several twins goes to the one that it matches apart from capitals and the amount of space around words, or else to the one who was added first.
- An owner who's added at start-up is called "Owner", or else the first of "Owner 2", "Owner 3" and so on that's free.
- A closure, a buyer's or the farm's, includes its first and last days, and lasts a year at most. Removing one asks first.
- Days off have no start date, so they apply to past gaps too. Every change to days off or closures takes effect at once, and undoing it brings the old figures back.
- The farm's calendar applies to every buyer, including those added or imported later. It lists the closure that starts latest first.
- A buyer's page shows how many of their orders fell on each day of the week, today and in the 83 days before, and marks the farm's days off. One of those can be the buyer's day off as well, and stays so if the farm gives it up.
- When the farm's days off are refused, the buyers in the way are named in the order of the Buyers list, or the first five and how many more. Six or seven days off are refused for the farm's own sake, and name nobody.
- The page of a buyer who has a rhythm says how many days were left out of each recent gap and of the present silence, wherever any were.
- While the farm is in a closure, the first screen says so, with the reason and the last day. If closures overlap or follow without a break, it gives the last day of them all, and the reason for each that isn't over yet.
- "Closed until" on a buyer is for their own closures alone.
- Orders and calls can be recorded or imported for any day, and an order on a day off closes a follow-up like any other.
- A buyer is flagged as soon as their silence is longer than their usual gap. They're *quiet* once it's one and a half times that gap and at least three days beyond it, and *running late* until then. Quiet buyers rank first.
- "Furthest beyond" is counted in usual gaps, and not in days. A bistro that orders every 3 days and has been silent for 12 ranks above a shop that orders every 30 and has been silent for 45.
- A closure or a day off stops the clock, but doesn't take back the silence that came before it. A buyer who is no longer flagged because of one keeps their follow-up.
- Only a flagged buyer can be given a new follow-up, and a follow-up is only assigned or handed to someone who can sign in.
- A buyer's past orders can't be removed while their follow-up is open.
- Removing the order that closed a follow-up opens it again, unless another order or follow-up has come since, or fewer than three orders are left.
- A loss whose reason is "Something else" needs a note.
- Reopening a loss erases its reason and note from the history and the results. The owner is first shown both and asked, and is asked again if the loss has changed meanwhile.
- A lost buyer isn't flagged. An order from the day of the loss or later puts them back in the book, and the results then say that they came back. An order from before the loss, entered late, doesn't undo it.
- A buyer who has an open follow-up isn't lost, even if the order that brought them back has been removed.
- While the order that closed a follow-up is in the book, its result is the buyer's first order while it was open. If none is dated then, it's their last one before that. A period of the results goes by that order's date, and not by when it was entered.
- If several follow-ups' orders were removed, the earliest gets an order first, and the next one's silence begins after that order. One that gets none has no row in the results.
- When an import closes a follow-up, the buyer's newest line is the order that closed it.
- An order came "after a call" if someone spoke to the buyer or left a message, after their previous order and no later than the day of the new one. It doesn't matter who called, whether that was before the assignment, or whether it was logged after the order. A call that nobody answered doesn't count.
- The results credit a follow-up to the seller who had it when it closed.
- A follow-up stays with a seller who is disabled, and is marked so, until the owner hands it over.
- A follow-up that's called off leaves nothing in the results.
- The search on Results finds a reason for a loss by the words that are shown for it, and by no others.
- An import matches buyers by name, and adds those who are new. It takes up to 5,000 lines, and leaves out orders that the book already has, and past orders of a buyer whose follow-up stays open.
- A new buyer takes their spelling from their first line, counting from the top. Their kind comes from their first line where that cell isn't empty, and so, separately, does their town. Dates play no part, and a kind that the import doesn't know counts as Other.
- An import skips a first line whose second cell is a usual heading, such as "Date" or "Data zamówienia".
- Anyone on the team can search the notes on orders, calls and losses, however old, from the Buyers screen. Nothing else is searched, such as a buyer's name or details, a closure's reason or an entry's title.
- A search is split into words at any kind of space. A note matches if it has every word, in any order, even inside a longer word.
- A search ignores capitals and the marks on ą ć ę ł ń ó ś ź ż, typed or saved. Any other letter or sign matches only itself, so "cafe" doesn't find "café", and a hyphen doesn't find a dash.
- A search needs two characters apart from spaces, and takes 100 at most in all. Otherwise it says which is wrong, and lists nothing. A letter and its mark are one character.
- A search runs when Search or Enter is pressed, and its results then follow the book. It says how many entries match, and lists the first 50. The newest day comes first, then buyers go as on the Buyers list, and one buyer's entries go as in their history.
- The browser sorts the Buyers list and the server sorts a search, a refusal's buyers and the sellers to assign to in the same way. They agree on Polish letters, numbers and the usual signs, but may differ on two names that first differ in something rarer, such as an emoji.
- Picking an entry that was found opens its buyer's page, and Back returns to the same search.
