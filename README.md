# Old Register, Present Shelves

This web page helps a museum's registrar match an old register with the objects that are found in
storage. You paste both lists. The page follows ranges, lettered parts, past renumberings and
half-legible labels, and asks you about whatever is in doubt. It then shows which sets are complete
and which parts are still missing, and it gives temporary numbers to objects with no known history.

It has no server, and nothing leaves the browser. It's written in Stet, whose pages are experimental.

## The words that it uses

- An **entry** is one thing that the register lists. The line `212a-c` has three entries.
- An **object** is one thing that was found in storage, and has one line of the inventory. It *fills*
  an entry once the two are matched.
- A **part** is an entry that belongs to a set, as 212b belongs to the set 212.
- A **piece** is a part that you add yourself, by *itemising* an entry such as "212 Tea service" into
  its teapot and its cups. The button **Place pieces** is for any set's parts, itemised or not.
- A **label** is whatever can still be read on an object, such as `212a` or `21?`. It *fits* each
  entry whose number it could be.
- A **tag** is a temporary number, such as T.4, that you've tied to an object and recorded in its
  label.

## Running it

You need Stet, and Node 22.15 or later.

    stet run --watch    # serves it at http://127.0.0.1:8080
    stet test           # runs the tests, many of which need Chromium
    stet prove          # proves the claims
    stet release        # writes site/dist, for any folder of a static host

## A first museum

The page opens on an invented museum, whose lists can be read and copied, but not changed. Choose
**Use my own lists**, which opens **Lists**. Paste this under **Register**:

```
Number | Description | Material | Size
212a-c | Cup         | China    | H 2 in
240a-b | Candlestick | Brass    | H 9 in
300    | Jug         | Pewter   | H 7 in
```

Paste this under **Inventory**:

```
Item | Shelf | Label   | Description | Material  | Size
S1   | Top   | 212a    | Cup         | Porcelain | H 5.1 cm
S2   | Low   | 212?    | Cup         | Porcelain | H 5.1 cm
S3   | Top   | 1902.7a | Candlestick | Brass     | H 23 cm
S4   | Attic | 240b    | Candlestick | Brass     | H 23 cm
S5   | Attic |         | Bell        | Iron      | H 12 cm
```

Paste this under **Renumberings**:

```
240   → 1902.7
T.1-3 → retired
```

A table below each list shows how it was read. Check those, and choose **Save and match**.

1. **Sets** shows that the candlesticks are complete, since 240a became 1902.7a. The cups have 1 of 3.
   A thread runs from each part to its shelf.
2. **Identify** has S2 waiting, since `212?` fits all three cups. Each candidate shows whether the
   label, the material and the size agree, with the label's lost characters restored in red. Choose
   **Confirm** beside 212b, and the cups have 2 of 3.
3. **Missing** now lists the cup 212c and the jug 300. It can be downloaded, as can **Shelves**, which
   says what each object is.
4. **Numbers** says that the next number will be T.4, since T.1 to T.3 have been used. Choose **Number
   1 object with no history** and then **Issue**, and the bell is T.4. Print its tag there, and record
   `T.4` as its label, so that the number follows it wherever it goes.

In **Sets**, you can also itemise a service that the register gives one number, and place a set's
missing parts together. Your work is kept only in this browser, so download a backup from **Lists**.

## What is proved, in brief

Stet's prover has shown that these hold for all lists, once the lists have been read:

- No object fills two entries, and no entry has two objects.
- A set is complete only when each of its parts has an object of its own.
- A label that fits several entries is never matched automatically.
- A new temporary number is above every one that's in the book, even a retired one.
- Confirming, placing and itemising replace a confirmation only if you agreed to lose that one.

Reading what you paste is only tested. That includes its columns, numbers, labels, tags, materials
and sizes, and much of which entries make a set. Which line a saved decision belongs to is only
tested too, and so is all that the page draws. So a misread list can still make a wrong match or a
wrongly complete set, and [Limits](#limits) begins with the known ways.

## The rules that it keeps

The claims are in site/src/rules, and those about the page's handlers are at the top of
site/src/app.stet. They hold for every call that returns. The rules about who has which entry or
number are also checked whenever saved work or a backup is read.

Two gaps are shared by all the rules below.
- **Reading what you paste is only tested.** The proofs begin once the text has been split into lines
  and cells, and its numbers, labels, tags, materials and sizes have been read.
- **Which line a saved decision belongs to is only tested.** A decision is filed under an item code
  and its description, or under the whole line if there's no code. The proofs show that it stays
  filed there. They don't show that it stays with the same thing on the shelf when the inventory
  changes, and without item codes it may not. Changing or deleting one of several lines that read
  the same can move a confirmation or a number to another, as "Limits" says.

**One object never fills two entries.**
- *Proved:* No object is matched with two entries, and no entry with two objects. The register has
  no number twice, and no two objects share their decisions.
- *Checked whenever the lists are read:* No piece shares its decisions with another piece or entry.
- *Only tested:* That an item code listed twice counts once, and which spellings are the same number.

**A set is complete only when every listed part is found.**
- *Proved:* A set is complete just when each part has an object of its own, and no unread line is
  held against it. Every set of two or more entries is counted, and the missing list has just the
  entries that no object fills.
- *Proved:* No line of the register is dropped. Each is reported as unread, or is a title, or has all
  its numbers in one set. A title is a lone number with no size, and a part of it on the next line. A
  line that's read never mixes new numbers with ones that are already listed.
- *Proved:* All that's listed under a set's number is in one set, unless that number is a year. Sets
  may be joined, but none is split, loses an entry or stops waiting for an unread line. An itemised
  entry's pieces all take its place in its set.
- *Only tested:* Expanding ranges, letters and counts. Also which words make a title, which numbers
  are a set's and which are under it, joining the parts that a renumbering put under one number,
  which entries it made parts of a set, a set's name, and which sets an unread line is held against.
  So are which entries can be itemised or are offered, and when an itemising is set aside.

**A partial label that fits several entries is never settled automatically.**
- *Proved:* A label is matched automatically only if it fits just one entry, with the evidence that
  "Automatic matches" asks for below. Entries that are filled or ruled out still count as fits, and a
  damaged label fits every number that its gaps could be filled to make. An itemised piece is never
  matched automatically.
- *Proved:* A label that meets those conditions is matched, unless one of your decisions is in the
  way, or another undecided object can only be the same entry. Every confirmation counts while its
  object and its entry are listed.
- *Proved of the page:* A confirmation is saved only by the code behind the Confirm buttons, in
  Identify and Place pieces, or by restoring a backup after a yes in a dialog.
- *Only tested:* Whether a label is damaged, finding an entry's other numbers by its set and by
  renumberings, and comparing materials and sizes. Also that a Confirm button acts only when it's
  pressed, and on the right object and entry.

**An object whose label could be a set's number, or a part of it, or has a register number among
its words, has a known history.**
- *Proved:* An object has no known history only once you have ruled out every entry that its label
  leads to. A label leads to each entry that it fits. If it fits none of the register's own numbers,
  it's also tried without its ending, and word by word. Every place where one ending could begin is
  tried, and no other.
- *Proved:* While a line is unread, an object waits if its label has a number that fits nothing, with
  or without its ending. Otherwise it waits only if it has a candidate.
- *Only tested:* Splitting a label into words, which numbers are a set's, and which entries an object
  looks like. Also that taking off an ending leads from any part to its number, and that a label
  which led to an entry leads to all of its itemised pieces.

**No number, even a retired one, is issued again.**
- *Proved:* A new number is above every one in the book of issued numbers. It's also above every T
  number that's read as an entry of the register, or on either side of a renumbering. No two objects
  have the same one. No change to the book, including a restored backup, forgets an issue, rewrites
  it or brings it out of retirement.
- *Proved of the page:* A number is reserved before it's issued. Only seven named functions write to
  the browser's storage.
- *Only tested:* Finding the T numbers on labels, in remarks and on unread lines. Also that reserving
  saves the count, and refuses if the browser won't, that saving never puts another book in place of
  yours, and that the book lasts across reloads, tabs and full or damaged storage.

**A tag keeps an object's number, and never makes, changes or takes back another object's
confirmation.** Only a part of this is proved, because of the second gap above. "Limits" has the cases
in which the page can't tell which of two lines that read the same has gone.
- *Proved:* An object gets the number on its whole tag, if it has no confirmation or number already,
  and no other object has that tag. The number has to be in use and not in the register, and the line
  that it was issued to has to count as gone.
- *Proved:* Handing over a number changes no confirmation, brings no number out of retirement and
  changes no date of issue. It goes only to an object that has its tag, and only from a line that
  counts as gone.
- *Proved:* The step that shares out decisions among lines that read the same, and are no fewer after
  a save, gives each earlier line's to one of them. Finding those lines, which of them gets which,
  and saving and using the answer are only tested.
- *Only tested:* Whether a line with no item code counts as gone while one like it is listed, and
  which decisions the remaining lines then have. That's tested over drawn histories of tagging,
  mistagging, untagging, deleting and restoring. Also which T numbers the register lists, choosing
  between two objects with one tag, and the reason that Identify gives.

**No piece's number is used for a second piece, and no confirmation passes to another.**
- *Proved:* A removed piece's number never comes back, even from a backup. A piece that you add is
  numbered above all that its entry has used, here or in a restored backup. The first free number is
  also above any that a readable line of the renumberings has under that entry.
- *Proved:* Saving pieces makes no confirmation, and leaves none on a removed piece, or on the entry
  that has just become a set. A backup's confirmation of a piece is added only if the entry's pieces
  are the same here.
- *Only tested:* That the page starts new pieces at that first free number, and that the count
  outlasts damaged storage. Also that a piece's decisions are filed apart from a listed number that's
  spelled the same, and that what a backup ruled out doesn't pass to another piece.

**A proposal counts for nothing until you confirm it.**
- *Proved:* Place pieces proposes an object only if it waits, and meets the conditions under
  "Placing" below. No object is chosen for two parts. Confirming the choices makes no confirmation
  but those.
- *Only tested:* That every object which could be proposed is, and in which order. Also the order of
  a part's possible objects, which objects can be chosen, which set is next, and leaving out a choice
  that another tab has overtaken.

**No confirmation is replaced without your being asked.**
- *Proved:* Confirming, placing, and saving or undoing pieces take a confirmation or a temporary
  number from an object only if you agreed to that very loss. Issuing a number, or ruling out, takes
  neither from any object. Taking back takes only what it names.
- *Only tested:* That agreeing takes a yes to a question that names the object, or the temporary
  number, and that the page looks again after each answer. Also asking before a confirmation
  displaces an automatic match, and before it retires a number that an object has by its tag.

**Your work isn't lost.**
- *Proved:* Restoring a backup changes no confirmation, ruling out or temporary number that's saved
  here, except to retire a number that the backup has retired. It changes no pieces that are here,
  and itemises no entry that an object here is confirmed as.
- *Not covered:* A number that an object has only by its tag. A backup's confirmation of that object,
  or another number for it, takes its place.
- *Proved of the page:* The step that discards unsaved lists runs only after a yes in a dialog, or
  once saving them has reported success.
- *Only tested:* That a backup's other decisions are added, and that it has the browser's count of
  used numbers. Also asking before a tab with unsaved lists is left, or replaces another tab's list.

All that the page draws, and the rest of what its buttons do, is only tested. The claims about
handlers rest on Stet's experimental model of a page.

The book of numbers, like the count of pieces' numbers, is kept in one browser. Another browser
knows only the numbers in its own lists and in the backups that it has restored, so issue them in
one place, and keep a backup. A browser has no lock on its storage, so two tabs that issued within a
few milliseconds of each other could clash.

## What it decides where the brief is silent

- **Automatic matches.** A whole label that fits one entry is matched unless the material or the size
  differs. A partial one needs both to agree, and waits while the register or the renumberings have
  an unread line. Two objects that can only be the same entry both wait. An automatic match counts
  as found, and can be ruled out.
- **Losses on a label.** ? or _ is one character, even a stop, and [38], [3 or 8] or [a-d] is one of
  a choice. With nothing between its characters, [38] could also be a restored 38. Any amount is
  lost at a *, a row of dots or dashes, or other brackets such as [torn]. So it is before a leading
  dot, dash or slash, and after a trailing dash or slash.
- **Headings.** The label is the column headed Label, or else Accession, then Marks, then Old number
  or Former number, and last No., Object no. and the like. A column about a shelf, a box, a cabinet,
  a drawer, a maker or a date is never the label. A cabinet or a drawer is the shelf if no other
  column is. The register's number is its Accession number, or else No. and the like. A column about
  a place is only its last resort, and one about a page or a photo is never it. Of two columns that
  are equally likely, the first is used, and Lists and Sets say so. A ditto repeats the cell above it.
- **Separators.** A list has one. In the inventory and the renumberings, a line that lacks it, but
  has a tab, a bar, a comma or a semicolon, is reported and left unread. Headings like that are
  reported too, but still name the columns.
- **Sizes** agree to 4% or 3.5 mm, and differ beyond 12% and 7 mm. One with no unit isn't used.
- **Numbers.** 1911/042 C and 1911.42c are the same. A dash in the register is a range, of up to
  500, and one such as 1923-45, which might be a single number, is refused. A line that's written
  more narrowly than an earlier range describes those parts more closely, but one that repeats some
  numbers and also brings new ones is unread. A lone number in a list goes on from the one before,
  so "212.1, 3" has 212.3. A line that could be read in two ways is unread, as are "212.1, 212a",
  "212-212c", "42c 42d", a range with just one letter after it ("301-303a", in the renumberings too)
  and a Qty of "(6)" or "6 + 1". "1911 42" is one number.
- **Sets** are a number's lettered parts, the numbers that share their first two groups of digits,
  or a range or a list on one line. Sets that share an entry are one set, whichever is listed first.
  A line such as "212 Tea service", with its parts below it, is a title and not an object. That
  takes a word such as service, set or pair, and no size that the page can read. With a size, it's
  one more part of the set. Lists shows each title, marked as one.
- **A set's number** is also one with a count of two or more beside it, in a Qty column, or one
  under which a line numbers several pieces, as 212 is in 212/1-4 or "212.1, 3", and C.31 in
  C.31.1-2. Without a count, a bare year from 1700 to 2100 (1911.1-3) isn't one, and nor is a prefix
  with no digit (T.1-6). Every entry whose number is a set's number, or goes on from one, is a part
  of that set, wherever it's listed. A bare year gathers no such entries, unless it's a title and
  they're below it. A label that could be a set's number fits every part, and the parts follow its
  renumberings. A set is named by its title, or else by its first line. If one renumbering puts a
  set's pieces under a number, as 301-303 → C.31.1-3 does, C.31 is the set's number too, and the
  pieces follow its changes. Such a number gathers a listed C.31.4 as well, unless it went on to
  another number without the pieces.
- **An entry that's renumbered into a set** belongs to it if its number now is one more part beside
  the set's own, under any number that the set has had, as 212c is beside 212a-b. That goes for an
  itemised set too. If the entry was in another set, the two are one, and the set that it joined
  keeps its name. Entries that only came to share an accession stay apart, as 1923.7.2 does from a
  set that became 1923.7.1a-b. So does one that has the very number of a part, which is reported as
  a clash, or whose set took over the other's number on the line that moved that one on.
- **Renumberings** may be listed in any order. The changes on one line happen at once, so
  301-303 → 302-304 moves each piece along by one.
- **A part that the register doesn't list.** If a label fits no entry, and ends in a part letter or a
  further group of digits, that one ending is taken off, so 212a and 212/2 lead to 212, though 212/2a
  doesn't. Every entry that the rest fits is a candidate, filled or not, until it's ruled out. The
  object waits under "Might be in the register". It's never matched automatically, and doesn't stop
  another from being matched. A damaged label is cut wherever an ending could begin, so 212? leads to
  212, and …c to every entry.
- **Words on a label.** A label that fits nothing as it stands is split at spaces, commas,
  semicolons and round brackets. Each piece with a digit is tried as a label, and without its ending
  if it fits nothing. What they lead to are candidates until they're ruled out, and the page says
  which piece led there. The object is never matched automatically, and doesn't stop another from
  being matched.
- **An unread line** of the register keeps the sets that any number on it could belong to, and those
  on either side of it, from being complete until it's corrected. One of the renumberings doesn't.
  While either list has one, an object whose label has a number that fits nothing waits under "Might
  be in the register".
- **A decision** belongs to an item code and its description, or to the whole line if there's no
  code. If those change, it's set aside, and counts again if they change back. A confirmation that's
  set aside is replaced only after asking, so its object isn't numbered with the other strays.
- **Temporary numbers** are T.1, T.2 and so on, above any T number that the saved lists have ever
  had. A damaged tag counts if it shows its T, wherever on the label it stands, as the highest that
  it could be, so T.1? holds back T.19. A stretch that's torn away adds nothing, and a row of lost
  digits counts for four at most. "T.1 through 40", "T.5 or 40" and "T no. 40" each hold back T.40.
  Among a renumbering's numbers, any other word does the same, unless a year follows it.
  Identifying an object retires its number. The example has a series of its own. Anything that an
  earlier version let you paste over its lists stays there until the example is reset.
- **Tags.** An object whose label has a number that was issued here, or in a restored backup, has
  that number, however its line has changed. The tag may be one word of the label, and T.1, T1, T 1
  and t.01 are the same. Only the number follows it, so what you ruled out stays with the old line.
  Tags are followed afresh from the lists. Identify says why one isn't followed, which is when:
  - it's damaged, or the label has another T number. A bare `T.?` beside a whole tag isn't one.
  - the register lists the number, even as a set's or by a renumbering, or it wasn't issued here.
  - the object has a confirmation or another number, even one that's set aside or from a backup.
  - the number is retired, or the object that it was issued to is still listed as it was.
  - another object that could take the number has the tag too. If just one of them is the numbered
    line with only its label changed, that one has it.
- **Lines that read the same,** with no item code, are told apart by comparing each saved inventory
  with the one before. If they're no fewer, they keep their own confirmations and numbers, and no tag
  takes a number from them. If one goes in the save that records its tag, the tag says which went,
  whatever its description and material have become. A line that's added is told from the others by
  where it stands, or else is the last. It takes up the decisions of one that has gone, unless
  another line has that one's tag. A backup says which line is which, except among lines that have a
  confirmation or a number here that it lacks. Work that was saved before the page kept track of
  this opens as it did then.
- **A part's possible objects,** in a set's threads and in Missing, begin with the one that Place
  pieces proposes, even if it's likelier to be another part. The others go by better evidence, and
  then in the inventory's order.
- **Itemising** takes an entry that stands alone, with nothing listed under any number that it has
  had. It always has 2 to 500 pieces, so to go below two, undo it. Sets offers an entry with a
  title's word anywhere in its description, or that two labels lead to and nowhere else, until an
  object is confirmed as it. An itemising belongs to the entry's number, and is set aside with its
  confirmations while that's gone or doesn't qualify. It can be undone even then. If another tab
  changes the pieces while you're editing them, yours aren't saved, and you start again from those.
- **An itemised piece** is numbered above every piece that its entry has had, and above any number
  under one of the entry's in the renumberings. It follows the entry's renumberings, but not one of
  its own number. Every label that led to the entry leads to it, and still leads wherever else it
  did. A label with the piece's own number is better evidence, but is never matched automatically.
  Ruling the entry out holds for all its pieces, even later ones, and is reconsidered for all at
  once. Missing and Shelves have a column that marks pieces, whenever there are any. Resetting the
  example undoes its itemisings, but their numbers stay used.
- **Placing** proposes an object only if its label leads to the part and nowhere outside the set,
  counting entries that are filled or ruled out. Neither the material nor the size may differ, and
  the size has to agree or the descriptions share a word. Better evidence goes first, and then the
  lists' order. A choice is left out if its object or part has been decided since the screen opened,
  or reads differently, even by its shelf, or if the one was ruled out of the other. One question
  names any set-aside confirmations that the choices would replace, and a no confirms nothing.
- **Restoring a backup** replaces the lists, and adds its decisions. One that goes against a decision
  here is left out, and the page says how many were. A number that either has retired stays retired.
  Its itemising is left out, with all that it decided about those pieces, if yours differs in any
  piece, if it has a number that a removed piece had here, or if an object here is confirmed as the
  whole entry. Its numbers are used up even so, though the latest such backup can be restored again
  once nothing is in its way. Its confirmation of an entry that's itemised here is left out too.
- **Downloads** put a ' before a number such as 1911.10, which a spreadsheet would otherwise round.

## Limits

- **A short year gathers like a set's number.** The lists can't tell whether `52.1-3` means the year
  1952, so it makes one set of every 52.x. A number in a range isn't a set's number, so a lone
  `302.1` is no part of `301-303`.
- **Your count of pieces isn't checked against the description.** "Tea service, 12 pieces" can be
  itemised as five, and is complete once those five are found.
- **A title can't always be told from an object.** With no size, "412 Pair of scissors" above "412a
  Sheath" is a title, and the scissors are never looked for. With one, "Pair of vases, H 9 in" above
  its two vases is a third object, and the set is never complete. Look at the titles in Lists, and
  add or remove the size.
- **A label is split only at spaces, commas, semicolons and round brackets,** and only if it fits
  nothing. So `Acc.212a`, `212a-faint` and `“212a”` lead nowhere. In the register any word may be a
  prefix, so `see 42c` is a number of its own, outside the set 42.
- **A label isn't taken to be padded.** `?12` is never read as 012, so it can be matched with 212
  though there's a 12.
- **A description on several lines may be misread.** Lines between two quotes are one cell if none
  has a separator, so stray quotes can swallow lines that have only a number. If one has a
  separator, each line is a row of its own, and the tail of a description may be read as a number.
- **A line with its list's separator is always split at that.** So among lines with commas,
  `S3 | Low | 212c | Cup, blue` is misread, and only the table in Lists shows it.
- **The order of the renumberings isn't used.** After `303 → 304` and then `302 → 303`, both are
  shown as 304, and the clash is reported. If 302 is a set, whatever is listed under 303 joins it.
- **A very high T number is counted up to.** One T999999999 in a saved list, even as an item code,
  ends the series for good.
- **A tag is followed only while it's on the label.** With no item code and no tag recorded, an
  object loses its number when its line changes, and is offered another. A tag that's typed on the
  wrong line is believed, unless "Tags" below gives a reason not to. One that's run together with
  something else, as in `41/T.1`, isn't seen.
- **Of lines that read the same, only a tag can say which went, and only in the same save.** If one
  goes and no tag says which, each of the rest takes the decisions of the one before, until it's put
  back. A tag that's recorded in a later save, or in one that also adds such a line, is too late to
  take its number from a line that's listed. A tag that's typed on the wrong line, in the save in
  which one goes, is believed. Item codes prevent all of this.
- **A decision is filed under its line as that was read.** So it's set aside if another column comes
  to be the label, the place or the item code, or it passes to an object that now has that code and
  description. That also goes for work from an earlier version, under headings that are now read
  otherwise, such as `No. | Old number`, or `Drawer` with no shelf. Check such work in Shelves.
- **It's meant for a museum of up to 3,000 objects.** Every label is compared with every entry when
  the page opens or the lists are saved, and every unmatched object with every missing entry at each
  decision. In trials of that size, with a third of the objects unlabelled, it opened in a second or
  two, and a decision took a fifth of a second. With words and a second number on every label, it
  took about ten seconds to open, and up to one for a decision. Saving an itemising takes as long
  as opening. With 500 pieces and 500 objects that could each be any of them, saving, changing and
  placing took about three seconds each.


## The code

In site/src, rules/ has no vars or views. Its files lead from the pasted text (`sheet`, `register`,
`inventory`, `renumbering`) through `gathering`, `newcomers`, `survey` and `matching` to `outcome`,
and `ledger` has the decisions. `itemising` is the saved record of an entry's pieces, which
`itemised` turns into entries, and `proposals` and `placing` are behind Place pieces. `tag_reading`
finds a label's tag, and `tagging` follows it. `lookalikes` keeps track of lines that read the same.
museum.stet is the saved state, screens/ has the views, and parts/ those that they share.

The page uses Stet's look, data_table, code_view, tabs, dialog, toasts, combobox, uploads and icons.
It leaves tree_view, since a set's threads need every row at a known height, and extra/undo, since
going back to an earlier ledger would free a number. It leaves panes and shortcuts too, having
nothing worth resizing and no decision that should be one stray key away. It leaves data_table's
grid for an entry's pieces, which are a short form that's checked and saved as a whole, and
data_table for Place pieces, whose rows are radio buttons. The silhouettes are drawn
here, since they have to be filled and to stand on a shelf, which the icons can't.
