# Old Register, Present Shelves

This web page helps a museum's registrar match an old register with the objects that are found in
storage. You paste both lists. The page follows ranges, lettered parts, past renumberings and
half-legible labels, and asks you about whatever is in doubt. It then shows which sets are complete
and which parts are still missing, and it gives temporary numbers to objects with no known history.

It has no server, and nothing leaves the browser. It's written in Stet, whose pages are
experimental.

## The words that it uses

- An **entry** is one thing that the register lists. The line `212a-c` has three entries.
- An **object** is one thing that was found in storage, and has one line of the inventory. It
  *fills* an entry once the two are matched.
- A **part** is an entry that belongs to a set, as 212b belongs to the set 212.
- A **piece** is a part that you add yourself, by *itemising* an entry such as "212 Tea service"
  into its teapot and its cups. The button **Place pieces** is for any set's parts, itemised or not.
- A **label** is whatever can still be read on an object, such as `212a` or `21?`. It *fits* each
  entry whose number it could be.
- A **tag** is a temporary number, such as T.4, that you've tied to an object and recorded in its
  label.

## Running it

You need Stet, and Node 22.15 or later.

    stet run --watch    # serves it at http://127.0.0.1:8080
    stet test           # runs the tests, many of which need Chromium
    stet prove          # proves the claims
    stet release        # writes site/dist, for any folder of a static host

## A first museum

The page opens on an invented museum, whose lists can be read and copied, but not changed. Choose
**Use my own lists**, which opens **Lists**. Paste this under **Register**:

```
Number | Description | Material | Size
212a-c | Cup         | China    | H 2 in
240a-b | Candlestick | Brass    | H 9 in
300    | Jug         | Pewter   | H 7 in
```

Paste this under **Inventory**:

```
Item | Shelf | Label   | Description | Material  | Size
S1   | Top   | 212a    | Cup         | Porcelain | H 5.1 cm
S2   | Low   | 212?    | Cup         | Porcelain | H 5.1 cm
S3   | Top   | 1902.7a | Candlestick | Brass     | H 23 cm
S4   | Attic | 240b    | Candlestick | Brass     | H 23 cm
S5   | Attic |         | Bell        | Iron      | H 12 cm
```

Paste this under **Renumberings**:

```
240   → 1902.7
T.1-3 → retired
```

A table below each list shows how it was read. Check those, and choose **Save and match**.

1. **Sets** shows that the candlesticks are complete, since 240a became 1902.7a. The cups have
   1 of 3. A thread runs from each part to its shelf.
2. **Identify** has S2 waiting, since `212?` fits all three cups. Each candidate shows whether the
   label, the material and the size agree, with the label's lost characters restored in red. Choose
   **Confirm** beside 212b, and the cups have 2 of 3.
3. **Missing** now lists the cup 212c and the jug 300. It can be downloaded, as can **Shelves**,
   which says what each object is.
4. **Numbers** says that the next number will be T.4, since T.1 to T.3 have been used. Choose
   **Number 1 object with no history** and then **Issue**, and the bell is T.4. Print its tag there,
   and record `T.4` as its label, so that the number follows it wherever it goes.

In **Sets**, you can also itemise a service that the register gives one number, and place a set's
missing parts together. Your work is kept only in this browser, so download a backup from **Lists**.

## What is proved, in brief

Stet's prover has shown that these hold for all lists, once the lists have been read:

- No object fills two entries, and no entry has two objects.
- A set is complete only when each of its parts has an object of its own.
- A label that fits several entries is never matched automatically.
- A new temporary number is above every one that's in the book, even a retired one.
- Confirming, placing and itemising replace a confirmation only if you agreed to lose that one.

Reading what you paste is only tested. That includes its columns, numbers, labels, tags, materials
and sizes, and much of which entries make a set. Which line a saved decision belongs to is only
tested too, and so is all that the page draws. So a misread list can still make a wrong match or a
wrongly complete set, and [Limits](#limits) begins with the known ways.

## The rules in full

Each subject has its rules, and then how sure they are. [Limits](#limits) has the known exceptions.
What's proved holds for every call that returns. The claims about the page's handlers rest on Stet's
experimental model of a page. The rules about who has which entry or number are also checked
whenever saved work or a backup is read.

Two gaps are shared by all the proofs. They begin once the pasted text has been split into lines and
cells, and its numbers, labels, tags, materials and sizes have been read. And they show that a
decision stays where it was filed, but not that it stays with the same thing on the shelf when the
inventory changes. Both of those are only tested, as is all that the page draws, and whatever its
buttons do that isn't named below.

### Reading the lists

- **Separators.** A list has one. In the inventory and the renumberings, a line that lacks it, but
  has a tab, a bar, a comma or a semicolon, is reported and left unread. Headings like that are
  reported too, but still name the columns.
- **The label's column** is the one headed Label, or else Accession, then Marks, then Old number or
  Former number, and last No., Object no. and the like. A column about a shelf, a box, a cabinet, a
  drawer, a maker or a date is never the label. A cabinet or a drawer is the shelf if no other
  column is.
- **The register's number** is its Accession number, or else No. and the like. A column about a
  place is only its last resort, and one about a page or a photo is never it.
- **Of two columns that are equally likely,** the first is used, and Lists and Sets say so.
- **A ditto,** written `do.`, `ditto` or as a bare `"`, repeats the shelf, label, description,
  material or size above it.
- **An item code** that's listed twice counts once.
- **Numbers.** 1911/042 C and 1911.42c are the same number, and "1911 42" is one number. A dash in
  the register is a range, of up to 500, and one such as 1923-45, which might be a single number, is
  refused. A lone number in a list goes on from the one before, so "212.1, 3" has 212.3.
- **A line that repeats numbers** describes those parts more closely, if it's written more narrowly
  than their earlier range. One that repeats some numbers and also brings new ones is unread.
- **A line that could be read in two ways** is unread. So are "212.1, 212a", "212-212c", "42c 42d",
  a range with just one letter after it ("301-303a", in the renumberings too) and a Qty of "(6)" or
  "6 + 1".

It's *proved* that no line of the register is dropped. Each is reported as unread, or is a title, or
has all its numbers in one set. A title is a lone number with no size, and a part of it on the next
line. A line that's read never mixes new numbers with ones that are already listed, and the register
has no number twice. The rest is *only tested*, including expanding ranges, letters and counts, and
which spellings are the same number.

### Sets and renumberings

- **A set** is a number's lettered parts, the numbers that share their first two groups of digits,
  or a range or a list on one line. Sets that share an entry are one set, whichever is listed first.
  A set is named by its title, or else by its first line.
- **A title** is a line such as "212 Tea service", with its parts below it, and isn't an object.
  That takes a word such as service, set or pair, no Qty above 1, and no size that the page can
  read. With a size, it's one more part of the set. Lists shows each title, marked as one.
- **A set's number** is also one with a count of two or more beside it, in a Qty column, or one
  under which a line numbers several parts, as 212 is in 212/1-4 or "212.1, 3", and C.31 in
  C.31.1-2. Without a count, a bare year from 1700 to 2100 (1911.1-3) isn't one, and nor is a prefix
  with no digit (T.1-6). A number in a range isn't one either, so a lone 302.1 is no part of
  301-303.
- **Every entry whose number is a set's, or goes on from one,** is a part of that set, wherever it's
  listed. A bare year gathers no such entries, unless it's a title and they're below it.
- **Renumberings** may be listed in any order. The changes on one line happen at once, so
  301-303 → 302-304 moves each part along by one. A set's parts follow its renumberings.
- **If one renumbering puts a set's parts under a number,** as 301-303 → C.31.1-3 does, C.31 is the
  set's number too. Such a number gathers a listed C.31.4 as well, unless it went on to another
  number without the parts.
- **An entry that's renumbered into a set** belongs to it if its number now is one more part beside
  the set's own, under any number that the set has had, as 212c is beside 212a-b. That goes for an
  itemised set too. If the entry was in another set, the two are one, and the set that it joined
  keeps its name. Entries that only came to share an accession stay apart, as 1923.7.2 does from a
  set that became 1923.7.1a-b. So does one that has the very number of a part, which is reported as
  a clash, or whose set took over the other's number on the line that moved that one on.
- **An unread line of the register** keeps the sets that any number on it could belong to, and those
  on either side of it, from being complete until it's corrected.

It's *proved* that a set is complete just when each part has an object of its own, and no unread
line is held against it. Every set of two or more entries is counted, and the missing list has just
the entries that no object fills. All that's listed under a set's number is in one set, unless that
number is a year. Sets may be joined, but none is split, loses an entry or stops waiting for an
unread line.

It's *only tested* which words make a title, which numbers are a set's and which are under it, and
what a set is named. So are joining the parts that a renumbering put under one number, which entries
it made parts of a set, and which sets an unread line is held against.

### Labels and matching

- **Losses on a label.** ? or _ is one character, even a stop, and [38], [3 or 8] or [a-d] is one of
  a choice. With nothing between its characters, [38] could also be a restored 38. Any amount is
  lost at a *, a row of dots or dashes, or other brackets such as [torn]. So it is before a leading
  dot, dash or slash, and after a trailing dash or slash.
- **A label that could be a set's number** fits every part.
- **Sizes** agree to 4% or 3.5 mm, and differ beyond 12% and 7 mm. One with no unit isn't used. A
  height is kept apart from a width only where the page can tell which is which.
- **Automatic matches.** A whole label that fits one entry is matched unless the material or the
  size differs. A partial one needs both to agree, and waits while the register or the renumberings
  have an unread line. Two objects that can only be the same entry both wait. An automatic match
  counts as found, and can be ruled out.
- **A label that fits nothing** as it stands may still *lead* to entries, in the two ways below.
  They are its candidates, filled or not, until they're ruled out, and the object waits under "Might
  be in the register". It's never matched automatically, and doesn't stop another from being
  matched.
  - If it ends in a part letter or a further group of digits, that one ending is taken off. So 212a
    and 212/2 lead to 212, though 212/2a doesn't. A damaged label is cut wherever an ending could
    begin, so 212? leads to 212, and …c to every entry.
  - It's split into words at spaces, commas, semicolons and round brackets. Each word with a digit
    is tried as a label, and without its ending if it fits nothing. The page says which word led to
    a candidate.
- **While the register or the renumberings have an unread line,** an object also waits there if its
  label has a number that fits nothing, with or without its ending.

It's *proved* that no object is matched with two entries, and no entry with two objects. A label is
matched automatically only if it fits just one entry, with the evidence that's asked for above.
Entries that are filled or ruled out still count as fits, and a damaged label fits every number that
its gaps could be filled to make. A label that meets those conditions is matched, unless one of your
decisions is in the way, or another undecided object can only be the same entry.

It's also *proved* that an object has no known history only once you have ruled out every entry that
its label fits or leads to. Every place where one ending could begin is tried, and no other. An
object waits for an unread line as is said above, and otherwise only if it has a candidate.

It's *only tested* whether a label is damaged, how it's split into words, which other numbers an
entry has by its set and by renumberings, and that taking off an ending leads from any part to its
number. So are comparing materials and sizes, and which entries an object looks like.

### Decisions

- **A decision** belongs to an item code and its description, or to the whole line if there's no
  code. If those change, it's set aside, and counts again if they change back.
- **No confirmation is replaced without your being asked,** even one that's set aside. So an object
  that has such a one isn't numbered with the other strays.
- **Twins** are lines that read the same, with no item code. They're told apart by comparing each
  saved inventory with the one before. If they're no fewer, they keep their own confirmations and
  numbers, and no tag takes a number from them. If one goes in the save that records its tag, the
  tag says which went, whatever its description and material have become.
- **A twin that's added** is told from the others by where it stands, or else is the last. It takes
  up the decisions of one that has gone, unless another line has that one's tag.
- **Work that was saved before the page kept track of twins** opens as it did then.

It's *proved* that no two objects share their decisions, and that every confirmation counts while
its object and its entry are listed. Confirming, placing, and saving or undoing pieces take a
confirmation or a temporary number from an object only if you agreed to that very loss. Issuing a
number, or ruling out, takes neither from any object, and taking back takes only what it names. A
confirmation is saved only by the code behind the Confirm buttons, in Identify and Place pieces, or
by restoring a backup after a yes in a dialog.

It's *only tested* that a Confirm button acts only when it's pressed, and on the right object and
entry. So is that agreeing takes a yes to a question that names the object, or the temporary number,
and that the page looks again after each answer. So is asking before a confirmation displaces an
automatic match, or retires a number that an object has by its tag.

Of twins, one step is *proved*: where they're no fewer after a save, each earlier line's decisions
go to one of them. Finding the twins, which of them gets which, and saving and using the answer are
*only tested*, over drawn histories of tagging, mistagging, untagging, deleting and restoring.

### Temporary numbers

- **They are T.1, T.2 and so on,** above any T number that the saved lists have ever had. No number
  is issued again, even a retired one. Identifying an object retires its number.
- **A damaged tag** counts if it shows its T, wherever on the label it stands, as the highest that
  it could be, so T.1? holds back T.19. A stretch that's torn away adds nothing, and a row of lost
  digits counts for four at most.
- **Words may join T numbers.** "T.1 through 40", "T.5 or 40" and "T no. 40" each hold back T.40.
  Among a renumbering's numbers, any other word does the same, unless a year follows it.
- **The example has a series of its own.** Anything that an earlier version let you paste over its
  lists stays there until the example is reset.

It's *proved* that a new number is above every one in the book of issued numbers. It's also above
every T number that's read as an entry of the register, or on either side of a renumbering. No two
objects have the same one. No change to the book, including a restored backup, forgets an issue,
rewrites it or brings it out of retirement. A number is reserved before it's issued, and only seven
named functions write to the browser's storage.

Finding the T numbers on labels, in remarks and on unread lines is *only tested*. So is that
reserving saves the count, and refuses if the browser won't, that saving never puts another book in
place of yours, and that the book lasts across reloads, tabs and full or damaged storage.

### Tags

An object whose label has a number that was issued here, or in a restored backup, has that number,
however its line has changed. The tag may be one word of the label, and T.1, T1, T 1 and t.01 are
the same. Only the number follows it, so what you ruled out stays with the old line. Tags are
followed afresh from the lists. A tag that's seen isn't followed in these cases, and Identify says
why:

- The tag's own word is damaged, or the label has another number with its own T. A bare `T.?` beside
  a whole tag isn't another.
- The register lists the number, even as a set's or by a renumbering, or it wasn't issued here.
- The object has a confirmation or another number, even one that came from a backup, or whose entry
  has gone. With no item code, a new label makes a new line, so only what you decided since counts.
- The number is retired, or the object that it was issued to is still listed as it was.
- Another object that could take the number has the tag too. If just one of them is the numbered
  line with only its label changed, that one has it.

It's *proved* that an object gets the number on its whole tag, if no confirmation or number is filed
under its line as that now reads, and no other object has that tag. The number has to be in use and
not in the register, and the line that it was issued to has to count as gone. Handing over a number
changes no confirmation, brings no number out of retirement and changes no date of issue. It goes
only to an object that has its tag, and only from a line that counts as gone.

Whether a line with no item code counts as gone while its twin is listed is *only tested*. So it's
only partly proved that a tag never makes, changes or takes back another object's confirmation.
Which T numbers the register lists, choosing between two objects with one tag, and the reason that
Identify gives are only tested too.

### Itemising

- **An entry can be itemised** if it stands alone, with nothing listed under any number that it has
  had. It always has 2 to 500 pieces, so to go below two, undo it. Sets offers an entry with a
  title's word anywhere in its description, or that two labels lead to and nowhere else, until an
  object is confirmed as it.
- **An itemising belongs to the entry's number,** and is set aside with its confirmations while
  that's gone or doesn't qualify. It can be undone even then. If another tab changes the pieces
  while you're editing them, yours aren't saved, and you start again from those.
- **A piece is numbered** above every piece that its entry has had, and above any number under one
  of the entry's in the renumberings. It follows the entry's renumberings, but not one of its own
  number. Resetting the example undoes its itemisings, but their numbers stay used.
- **Every label that led to the entry** leads to each piece, and still leads wherever else it did. A
  label with the piece's own number is better evidence, but a piece is never matched automatically.
- **Ruling the entry out** holds for all its pieces, even later ones, and is reconsidered for all at
  once.

It's *proved* that an entry's pieces all take its place in its set, and that none is matched
automatically. A removed piece's number never comes back, even from a backup. A piece that you add
is numbered above all that its entry has used, here or in a restored backup. The first free number
is also above any that a readable line of the renumberings has under that entry. Saving pieces makes
no confirmation, and leaves none on a removed piece, or on the entry that has just become a set.

It's *checked whenever the lists are read* that no piece shares its decisions with another piece or
entry. It's *only tested* which entries can be itemised or are offered, when an itemising is set
aside, and that a label which led to an entry leads to all its pieces. So is that the page starts
new pieces at the first free number, that the count outlasts damaged storage, and that a piece's
decisions are filed apart from a listed number that's spelled the same.

### Placing

- **Place pieces proposes a waiting object** only if its label leads to the part and nowhere outside
  the set, counting entries that are filled or ruled out. Neither the material nor the size may
  differ, and the size has to agree or the descriptions share a word. Better evidence goes first,
  and then the lists' order. A proposal counts for nothing until you confirm it.
- **A choice is left out** if its object or part has been decided since the screen opened, or reads
  differently, even by its shelf, or if the one was ruled out of the other. One question names any
  set-aside confirmations that the choices would replace, and a no confirms nothing.
- **A part's possible objects,** in a set's threads and in Missing, begin with the one that Place
  pieces proposes, even if it's likelier to be another part. The others go by better evidence, and
  then in the inventory's order.

It's *proved* that an object is proposed only on those conditions, that no object is chosen for two
parts, and that confirming the choices makes no confirmation but those. It's *only tested* that
every object which could be proposed is, and in which order. So are the order of a part's possible
objects, which objects can be chosen, which set is next, and leaving out a choice that another tab
has overtaken.

### Backups and downloads

- **Restoring a backup** replaces the lists, and adds its decisions. One that goes against a
  decision here is left out, and the page says how many were. A number that either has retired stays
  retired.
- **A backup says which twin is which,** except among lines that have a confirmation or a number
  here that it lacks.
- **A backup's itemising is left out,** with all that it decided about those pieces, if yours
  differs in any piece, if it has a number that a removed piece had here, or if an object here is
  confirmed as the whole entry. Its numbers are used up even so, though the latest such backup can
  be restored again once nothing is in its way. Its confirmation of an entry that's itemised here is
  left out too.
- **Downloads** put a ' before a number such as 1911.10, which a spreadsheet would otherwise round.
  Missing and Shelves have a column that marks pieces, whenever there are any.

It's *proved* that restoring a backup changes no confirmation, ruling out or temporary number that's
saved here, except to retire a number that the backup has retired. That doesn't cover a number that
an object has only by its tag. A restore changes no pieces that are here, and itemises no entry that
an object here is confirmed as. Its confirmation of a piece is added only if the entry's pieces are
the same here. The step that discards unsaved lists runs only after a yes in a dialog, or once
saving them has reported success.

It's *only tested* that a backup's other decisions are added, that what it ruled out doesn't pass to
another piece, and that it has the browser's count of used numbers. So is asking before a tab with
unsaved lists is left, or replaces another tab's list.

## Limits

The page reports no problem in these cases, unless that's said.

### What can make a wrong match, or a wrongly complete set

- **A height can agree with a width.** `H 12.7 cm` agrees with `H 7 in (17.8 cm), W 5 in (12.7 cm)`,
  with Height and Width columns that are written that way, and with `7 in (h) x 5 in (w)`. A partial
  label can be matched on that. Write each size once, after its letter, as in `H 7 in, W 5 in`.
- **A label isn't taken to be padded.** `?12` is never read as 012, so it can be matched with 212
  though there's a 12.
- **A confirmation stays with its entry's number.** If 41 is corrected from a key to a vase, the key
  is confirmed as the vase.
- **Correcting a line can undo a ruling out.** Once `Cupp` is corrected to `Cup`, the object can be
  matched again with the entry that you ruled out, and its temporary number is "Not in the
  inventory". With no item code, recording a tag also forgets what was ruled out.
- **A twin can take another's confirmation or number.** If one is moved, changed or deleted, and no
  tag says which, each of the rest takes the decisions of the one before, until it's put back. A tag
  that's recorded in a later save, or in one that also adds a twin, is too late to take its number
  from a line that's listed. A tag that's typed on the wrong line, in the save in which one goes, is
  believed. Item codes prevent all of this.
- **A decision is filed under its line as that was read.** So it's set aside if another column comes
  to be the label, the place or the item code, or it passes to an object that now has that code and
  description. Work from an earlier version isn't migrated, if it has headings that are now read
  otherwise, such as `No. | Old number`, or `Drawer` with no shelf. Check such work in Shelves.
- **Restoring a backup brings back a confirmation** that you have taken back since.
- **An unread renumbering holds no set back.** With `300 → 212?`, the set 212 can be complete
  without 300. The page does say that the lists have a problem.
- **An object can be taken for a title.** With no size, "412 Pair of scissors" above "412a Sheath"
  is a title, and the set is complete without the scissors. Look at the titles in Lists, and add a
  size.
- **The numbers 1700 to 2100 are taken for years.** `1850/1-2` is complete without the `1850/3`
  below it, and a part labelled `1850` has no known history.
- **A register of numbers alone may be split at its commas.** With the lines `212a-b, d` and
  `213a-b`, the set 212 is named "d", and is complete without 212d.
- **In the register, any word may be a prefix.** So `see 42c` is a number of its own, outside the
  set 42. `212a/212b` and `213 (2)` are each one entry, which the labels 212a, 212b and 213 don't
  fit.
- **Your count of pieces isn't checked against the description.** "Tea service, 12 pieces" can be
  itemised as two, and is complete once those two are found.
- **A description on several lines may be misread.** Lines between two quotes are one cell if none
  has a separator, so stray quotes can swallow lines that have only a number. If one has a
  separator, each line is a row of its own, and the tail of a description may become an object or an
  entry.

### Tags and temporary numbers

- **Some doubtful tags are followed.** `T.1 or 2`, `T.1 & 2`, `T.1, 2` and `T.1 to 3` are followed
  as T.1, and so are `T.1 [torn]`, `T.1 …`, `T.1. . .` and `T.1(?)`. A tag that's typed on the wrong
  line is believed, unless "Tags" above gives a reason not to.
- **With no item code, an object gives up its own number or confirmation for a tag.** One that has
  T.2 takes T.1 when it's relabelled with a deleted line's T.1.
- **A tag is followed only while it's on the label.** With no item code and no tag recorded, an
  object loses its number when its line changes, and is offered another. A tag that's run together
  with something else, as in `41/T.1`, `“T.1”` or `?T.1`, isn't seen, and Identify gives no reason.
- **Recording a tag can change an object's candidates.** `1911 4?` fits 1911.41, but `1911 4?; T.1`
  is split into words, and leads to 45 instead. `C 4?`, `…c` and `30[3 or 8]` go wrong too.
- **The series can jump, for good.** The label `T.1; 212` makes the next number T.213, though
  `212; T.1` doesn't. One T999999999 in a saved list, even as an item code, ends the series.
- **The book of numbers, like the count of pieces' numbers, is kept in one browser.** Another knows
  only the numbers in its own lists and in the backups that it has restored. So two browsers can
  each issue T.1, and a restore then says only that a decision was overruled. Issue numbers in one
  place, and keep a backup. Storage has no lock, so two tabs that issue within a few milliseconds
  could clash too.
- **A backup can cost an object its number.** Its confirmation of the object, or another number for
  it, takes the place of a number that the object has only by its tag. And if an object has T.1 here
  and is confirmed in another browser, passing backups there and back retires T.1.

### Sets that stay incomplete, and wrong numbers

- **A title can be looked for as an object.** "Pair of vases, H 9 in" above its two vases is a third
  part, until you remove the size. A title with a Qty of 3 adds the parts 212.1 to 212.3, and a
  title whose number is in an earlier range stays an entry.
- **A short year gathers like a set's number.** The lists can't tell whether `52.1-3` means the year
  1952, so it makes one set of every 52.x.
- **Roman part numbers are read as letters,** so `212i-ii` is a set of 27.
- **The order of the renumberings isn't used.** After `303 → 304` and then `302 → 303`, both are
  shown as 304, and the clash is reported. If 302 is a set, whatever is listed under 303 joins it.
- **Renumbering an object as its own first part misnumbers the others.** After `212 → 212a`, a
  listed 212b is shown as 212.Ab, and the object labelled 212a waits.
- **A retired number is still shown as an entry's number now,** and Missing lists it with no remark.

### Lines and labels that are misread

- **A line with two separators is split at its list's.** So among lines with commas,
  `S3 | Low | 212c | Cup, blue` is misread, and only the table in Lists shows it.
- **Headings are looked for only on the first line.** A caption above them shifts the columns, and
  it and they become objects, as do headings that are repeated further down. A first object such as
  `| Top shelf | no label | Key | Iron` is taken for headings.
- **A column headed Tag is the item code,** and not the label.
- **Some ditto marks aren't dittos.** Those are the `""""` that a spreadsheet writes in CSV, a curly
  quote and the special ditto character.
- **A label is split only at spaces, commas, semicolons and round brackets.** So `Acc.212a`,
  `212a-faint` and `“212a”` lead nowhere.

### Speed, and the page itself

- **It's meant for a museum of up to 3,000 objects, and can be slow at that size.** Every label is
  compared with every entry when the page opens, and when lists or pieces are saved. Every unmatched
  object is compared with every missing entry at each decision.
  - With a third of the objects unlabelled, the best trials opened in a second or two, and a
    decision took a fifth of a second. With words and a second number on every label, opening took
    about ten seconds, and a decision up to one.
  - With 3,000 ceramics, a third unlabelled, long descriptions and no sizes in the register, opening
    took about twelve seconds. Numbering one object and going to the next took about twenty. With
    sizes, or with unlike materials, a decision took about two.
  - With 500 pieces and 500 objects that could each be any of them, saving, changing and placing
    took about three seconds each.
- **The search in Identify knows only the page's own spelling of a number.** It finds `212.1`, but
  not `212/1`.
- **Unsaved pieces are lost without a question** if another tab opens the example while you type
  them.

## The code

Everything is in site/src. museum.stet is the saved state, screens/ has the views, and parts/ has
those that they share. rules/ has no vars or views, and has all the claims but those about the
page's handlers, which are at the top of app.stet.

| To change | Look in rules/ at |
|-|-|
| How a list is read | `sheet`, and then `register`, `inventory` or `renumbering`. `reading` is what Lists shows |
| How a number, a label, a material or a size is read | `number`, `notation`, `label`, `material` and `measurements` |
| How a set gets its parts | `assembly`, which takes each step from `gathering`, `history`, `newcomers`, `itemised` and `unread_lines` |
| Where a label leads, and what's matched | `survey`, `evidence`, `matching` and `candidates` |
| What's complete or missing | `sets`, `outcome`, `reports` and `diagram` |
| What an object's decisions are filed under | `object_id`, and `line_order` for twins. `earlier_work` is only for work that was saved with no order |
| The decisions | `ledger`, which has a part in ledger/ for each job. `project` is the lists and the ledger, as they're saved |
| Temporary numbers | `t_number` for how one is written, and `used_numbers` for which text gets which of `t_search`'s searches |
| Tags | `tag_reading` finds a label's tag, and `tagging` follows it |
| Itemising | `piece_rows` is the form, `itemising` is the saved record, and `itemised` turns that into entries |
| Place pieces | `proposals` and `placing` |

museum.stet has the ledger twice. `ledger_as_saved` has each number under the line that it was
issued to, and `ledger_after_tags`, which the screens read, has it with the object that bears its
tag.

Tests are beside the code that they check. The page's tests share helpers.tests, and the rules'
tests share rules/helpers.tests. One in app.tests pastes the three lists of "A first museum" from
this file.

The page uses Stet's look, data_table, code_view, tabs, dialog, toasts, combobox, uploads and icons.
It leaves tree_view, since a set's threads need every row at a known height, and extra/undo, since
going back to an earlier ledger would free a number. It leaves panes and shortcuts too, having
nothing worth resizing and no decision that should be one stray key away. It leaves data_table's
grid for an entry's pieces, which are a short form that's checked and saved as a whole, and
data_table for Place pieces, whose rows are radio buttons. The silhouettes are drawn
here, since they have to be filled and to stand on a shelf, which the icons can't.
