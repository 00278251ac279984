# Reviews

## 2027-01-09, at 37939f3

I read the rules, the state and most of the screens, and drove the page in Chromium. I tried tags on
lines with and without item codes, on lines that read the same and on the wrong line, and about
twenty ways of writing a tag. I also tried mixed separators, most of README's limits, and a reload.
A backup that's cut short or restored twice, full storage and the ticket's case 7 all behaved, and
so did 3,000 objects of which 1,500 were tagged. I didn't try two tabs at once.

Below, an inventory with no item codes has the headings `Shelf | Label | Description | Material`.
The rules and cases are those of the ticket "Know a numbered object by the tag that I tied on".

### Bugs, worst first

**1. One object's tag takes back or changes another object's confirmation.** "A tag never makes,
changes or takes back a confirmation" must hold, so in each of these, a line that I didn't touch
should keep what it had.

- *A tagged object goes.* The register is `41a-b | Key | Iron`, and the inventory is
  `Case | 41a | Key | Iron` and `Top | | Key | Iron`. Give the second T.1, and change its line to
  `Bay 4 | T.1 | Door key | Iron`. Later, add another key as `Top | | Key | Iron`, and confirm it as
  41b. The set is complete. Now delete the door key's line, or change its label to `T.?`.
  - Right: the set stays complete, and T.1 is "Not in the inventory", as in cases 2 and 5.
  - Seen: the new key loses 41b and **has T.1**, the set is 1 of 2, and Numbers shows T.1 in use on
    Top. A notice says that a confirmation's object or entry "was changed or removed", though neither
    was. No two lines ever read the same in one inventory, so README's limit doesn't cover this.
  - Ordinary work does it too. With the register `41 | Key | Iron` and `42 | Key | Iron`, and no key
    in Case, confirm the new key as 42 and the door key as 41. Then change the door key's label from
    `T.1` to `41`. The other key loses 42, and waits again.
- *A tag is typed on the wrong line.* The register is `41 | Key | Iron` and `42 | Key | Iron`. The
  inventory has `Top | 4? | Key | Iron` on lines 2, 3 and 4, and then `Low | | Lock | Iron`. Give
  line 2 T.1, and confirm line 3 as 41 and line 4 as 42. Change only the lock's label, to `T.1`.
  - Seen: line 2, which was never confirmed, is **Confirmed** as 41. Line 3 is confirmed as 42, and
    line 4 waits. There's no notice.
- *An object's own tag is recorded, with a corrected description and material.* The register is
  `41 | Key | Iron`, and the inventory has `Top | | Key | Iron` twice. Give the first T.1, and confirm
  the second as 41. Change the first to `Top | T.1 | Latch lifter | Brass`.
  - Seen: the second key loses 41 and has T.1, and the latch lifter has no known history. README's
    "Lines that read the same" allows for that, but it breaks both of the rules that must hold.

**2. A line with a different separator from the rest is misread, and no problem is reported.** Lists
says "Separate them with tabs, bars, commas or semicolons", and one would paste a spreadsheet and
then type one more line.

- The register is `212a-c | Cup | China`. The inventory has `S1⇥Top⇥212a⇥Cup⇥China` and
  `S2⇥Top⇥212b⇥Cup⇥China`, where ⇥ is a tab, and then `S3 | Low | 212c | Cup | China`.
  - Right: the set is complete, or line 3 is reported as a problem.
  - Seen: the whole line is the item code of an "Object" with no label. It has **no known history**,
    and 212c is missing. Only the table in Lists shows that something is wrong.
- The register is `212 | Cup` and `213 | Jug`, the inventory is `S1 | Top | 500 | Cup` and
  `S2 | Top | 501 | Jug`, and the renumberings are `212, 500` and `213 → 501`.
  - Right: S1 is 212, or line 1 is reported.
  - Seen: 212 and 500 are both read as **retired**. S1 has no known history, and 212 is missing.

**3. Recording a tag can cost an object its candidates, and give it a wrong one.** Rule 2 says that
it keeps them. The register is `1911.41 | Key`, `1911.42 | Key` and `45 | Jug`.
`S1 | Top | 1911 4? | Key | Iron` has the candidates 1911.41 and 1911.42. Give it T.1, and change its
label to `1911 4?; T.1`, as in case 4.

- Seen: its only candidate is **the jug, 45**. Missing says that the jug might be S1, and has nothing
  for either key. As the object doesn't wait, nothing draws attention to it.
- `C 4?`, with C.41 and C.42, does the same. `…c`, with 41c and 42c, has no candidates once it's
  `…c; T.1`. `30[3 or 8]; T.1` gains 301.

**4. With no item code, an object that has a confirmation or another number gives it up for a tag.**
Rule 3 says that it keeps that, and README adds "even one that's set aside". Only the label changes
in each of these, so the tag shouldn't be followed, and Identify should say why.

- Case 6 without codes: `Top | | Key | Iron` is T.1, and `Low | | Bell | Brass` T.2. Delete the key's
  line, and label the bell `T.1`. Seen: the bell has T.1, and T.2, "Bell", is "Not in the inventory".
- The register is `41 | Key | Iron` and `42 | Key | Iron`. Confirm `Top | 4? | Key | Iron` as 41, and
  give the bell T.1. Delete the bell's line, and label the key `4?; T.1`. Seen: the key has T.1, its
  confirmation is set aside, and it doesn't wait to be identified again.

**5. A label with two T numbers, or a damaged tag, can be followed.** Rule 3 says that neither is.
Number the key and the bell as in case 1, and replace both lines with
`Bay 4 | T.1 or 2 | Bell | Brass`.

- Right: it has neither number, and Identify says why, as it does for `T.1 or T.2`.
- Seen: the bell has the key's T.1. `T.1 & 2`, `T.1, 2` and `T.1 to 3` are followed too, with no
  remark. So are `T.1. . .`, `T.1 …`, `T.1 [torn]` and `T.1(?)`, though `T.1...` isn't.

**6. A number after a tag on a label makes the series jump, for good.** Give a key T.1, and label it
`T.1; 212`, where 212 is an old number on it.

- Right: the next number is T.2, as it is after `212; T.1`. No list has had T.212, and the page itself
  follows the label as having just one T number.
- Seen: the next object is given **T.213**, even after the label is corrected. `T.1, 2027` makes the
  next T.2028, and `T.1; 4?` makes it T.5.

### For the owner to decide

All but the last are named in README.md. I saw each one.

- **Moving one of two lines that read the same changes the other's confirmation.** Two of
  `Top | 4? | Key | Iron` are confirmed as 41 and 42. Move the first to Bay 4, and the second is
  "Confirmed" as 41, while 42 is missing. The notice says only that one confirmation was set aside.
- **A wrong tag takes the number from a line that's still listed, and has no twin.**
  `Top | | Key | Iron` has T.1. Add `Bay 2 | T.1 | Lock |`, and the lock has it. The key has no known
  history.
- **Recording a tag forgets what was ruled out,** if there's no item code. Rule out 41 and 42 for `4?`,
  give it T.1, and label it `4?; T.1`. Missing says again that both might be that key.
- **A backup's confirmation displaces a tagged number without a word.** `4?; T.1` has T.1 here, and is
  confirmed as 41 in a browser that has only the lists. Restore that browser's backup. It says "The
  backup was restored", the key is 41, and T.1 is "Not in the inventory", neither kept nor retired.
- **A tag that isn't seen gets no reason in Identify,** though rule 4 asks for one: `41/T.1`, `“T.1”`
  and `?T.1`.
- **A set can be complete without its main object.** `412 | Pair of scissors`, above `412a | Sheath`
  and `412b | Chain`, is complete with no scissors.
- **`?12` is matched automatically with 212,** though the register has a 12 of the same material and
  size.
- **`Acc.212a` and `212b-faint` have no known history,** beside a missing 212a and 212b.
- **`52.1-3` isn't complete** until an unrelated 52.9 is found.
- **After `303 → 304` and `302 → 303`,** Missing gives 304 as the present number of both.
- **One item code T999999999 ends the series.**
- **Roman part numbers are read as letters.** The pair `212i-ii` is a set of 27, from i to z and on to
  ii, so it's never complete. No problem is reported.

## 2027-01-09, at 533f2c6

This review looked where the one above didn't, whose bugs still stand, since the code is the same. I
drove the built page in Chromium, and tried headings, the Qty column, sizes, dittos, renumberings of
parts, corrections to the register, the search in Identify, and backups passed between two browsers.

These behaved: two open tabs that issued numbers, placed the same set or edited the same list, and a
question left open while the other tab left the example. So did printing 150 tags, sorting, the
downloads, item codes with `#` and `&`, 3,000 renumberings, and a backup with 3,000 confirmations.
Sixty sets of lists made of random scraps of numbers caused no panic.

No problem is reported in any of the cases below, unless it says so.

### Bugs, worst first

**1. A column of line numbers is taken for the label, ahead of "Old number".** The register is
`1-3 | Fire irons: poker, tongs, shovel | Iron`, and the inventory is:

    No. | Shelf | Old number | Description | Material
    1   | Top   | 2          | Tongs       | Iron
    2   | Top   | 3          | Shovel      | Iron
    3   | Low   |            | Horseshoe   | Iron

- Right: the tongs are 2, the shovel is 3 and the poker is missing. Or else the page says that it
  can't tell which column is the label. With `Item no.` in place of `No.`, it reads the right one.
- Seen: the set is **complete**. The tongs are matched as the poker, the shovel as the tongs, and the
  horseshoe as the shovel. The old numbers become item codes, so no column is reported as unused.
  Only the table in Lists shows it.
- An earlier column headed `Cabinet no.` or `Drawer no.` is taken for the label too, though README says
  that a column about a shelf or a box never is.

**2. A set is complete without an entry that was renumbered into it.** The register is `212a-b | Cup`
and `300 | Saucer`, and the renumbering is `300 → 212c`. The inventory is `S1 | Top | 212a | Cup` and
`S2 | Top | 212b | Cup`.

- Right: 212 has 2 of 3. The brief says that renumberings are applied, and that a set is complete only
  when every listed part is found.
- Seen: 212 is **complete**, while Missing lists a saucer whose number now is **212c**, under "Single
  objects".
- `212a-b, 300 → 500a-c` does the same, and so does `212 → 500` with `300 → 500c`. Yet if the saucer
  is listed as 500c, `212 → 500` does make it 2 of 3.

**3. A height agrees with a width, and a partial label is matched on that.** The register is
`41a-b | Jug | Pewter | H 7 in (17.8 cm), W 5 in (12.7 cm)`. The inventory is
`S1 | Top | 41a | Jug | Pewter | H 17.8 cm` and `S2 | Top | 4?b | Jug | Pewter | H 12.7 cm`.

- Right: S2 waits. It's 5 cm too short, which README says differs, and a partial label needs the size
  to agree. Against `H 7 in, W 5 in`, such a jug does wait.
- Seen: S2 is **matched automatically**, and the set is complete. Identify says "Size agrees".
- Height and Width columns with `7 in (17.8 cm)` and `5 in (12.7 cm)` do the same, and so does
  `7 in (h) x 5 in (w)`.

**4. Renumbering an object as its own first part gives the other parts numbers that never existed.**
A jar was 212, and became 212a when its lid turned up. The register is `212a | Jar` and `212b | Lid`,
and the renumbering is `212 → 212a`. The inventory is `S1 | Top | 212a | Jar` and
`S2 | Top | 212b | Lid`.

- Right: the lid is still 212b, and the set is complete, as it is without the renumbering.
- Seen: Shelves and its download give the lid's number now as **212.Ab**. The jar waits, though its
  label is whole and its own, so the set is 1 of 2.
- With 7.2.1, 7.2.2 and `7.2 → 7.2.1`, the lid's number now is **7.2.1.2**, which looks real.

**5. A title with a Qty invents parts that can never be found.** The register is:

    Number | Description | Material | Qty
    212    | Tea service | China    | 3
    212a   | Teapot      | China    | 1
    212b   | Cup         | China    | 1
    212c   | Saucer      | China    | 1

The inventory has the three pieces, labelled 212a, 212b and 212c.

- Right: the set is complete, as it is when the title's Qty is blank. By README, the first line is a
  title, since it has the word "service", no size, and its parts below it.
- Seen: the set is **3 of 6**, and Missing lists 212.1, 212.2 and 212.3.
- A title inside a range is still looked for, too. With `301-302 | Vases`, `302 | Pair of vases` and
  `302a-b | Vase`, and all three vases found, the set is 3 of 4, and 302 is missing.

**6. A number that a damaged tag could be is issued, if the tag isn't first on its label.** The
register is `41 | Key` and `42 | Key`. The inventory is `S1 | Top | 41 T.[1 or 7] | Key` and
`S2 | Top | | Bell`. Number the bell.

- Right: it's T.8, the next number when the label is `T.[1 or 7]` alone. README says that a damaged
  label that shows its T counts as the highest that it could be, and no number may be issued again.
- Seen: the bell is **T.1**, which the key may be wearing. `4?; T.[1 or 7]` and `41; T.…1` don't hold
  back T.1 either, though Identify says of each that its tag is damaged.

**7. A ditto mark in a spreadsheet's CSV isn't a ditto.** CSV writes a cell that has just `"` as
`""""`. The register is `212a-b,Cup,China`, and the inventory is `S1,Top,212,Cup,China` and
`S2,Top,"""","""",China`.

- Right: S2 is a cup labelled 212, as it is when the marks are bare.
- Seen: its label and its description are `"`, and it has **no known history**. The marks `”` and `〃`
  aren't dittos either.

**8. The search in Identify denies numbers that the register has.** The register is `212/1-4 | Cups`,
`C112 | Jug` and `1911/042 | Key`. In "Compare with another entry", type `212/1`, `C112`, `1911/042`
or `1911.42`.

- Right: each finds its entry. README says that these spellings are the same number.
- Seen: "Nothing in the register has that." Typing the page's own spelling, such as `212.1`, works.

### For the owner to decide

README.md names these, or they follow from what it says:

- **Correcting a typo can undo a ruling out, and complete a set.** The register is `212a-b | Cup`, and
  S1 is 212a. Rule out 212b for `S2 | Top | 212b | Cupp`, and give it T.1. Correct it to `Cup`. It's
  matched with 212b again, the set is complete, and T.1 is "Not in the inventory". There's no notice.
- **A decision can freeze the page for nine seconds,** where README's trials took a fifth of one.
  That's with 3,000 ceramics, a third unlabelled, no sizes in the register, and descriptions such as
  "Cup painted in blue with ferns, chipped at the rim". Opening took 11 or 12 seconds. With sizes, or
  with six unlike materials, a decision took two.
- **The numbers 1700 to 2100 are taken for years,** though a register that counts up to 3,000 has them
  all. `1850/1-2` is complete without the `1850/3` below it, and a piece labelled `1850` has no known
  history.
- **Passing backups to and fro retires a number that nobody retired.** A key has T.1 here, and is
  confirmed as 41 in another browser. Restore this backup there, take back the 41 there, and restore
  that backup here. T.1 is retired for good, and the page says only "The backup was restored."
- **Restoring a backup brings back a confirmation that was taken back,** with that same message.
- **Two browsers can each issue T.1.** When one restores the other's backup, it says that one decision
  was overruled, but not that two objects may be wearing that tag.
- **A line break in a quoted cell makes an object or an entry.** `S1,Top,212a,"Cup, blue⏎chipped",China`
  adds an object `chipped"`, which has no known history.
- **"Tea service, 12 pieces" is complete with two,** once it's itemised as two.

It doesn't name these:

- **A confirmation stays with a number whose line now describes something else.** Confirm a key as
  `41 | Key | Iron`. Correct the register to `41 | Vase | China` and `42 | Key | Iron`. The key is
  "Confirmed" as the vase, which leaves Missing, and there's no notice.
- **A caption above an inventory's headings shifts its columns.** With `Storage inventory 2026` above
  `Shelf | Label | Description | Material`, labels are read as shelves, and nothing has a known history.
  The caption and the headings become objects, as do headings that are repeated further down.
- **A first object can be taken for headings.** `| Top shelf | no label | Key | Iron` vanishes. Lists
  says only that the columns Key and Iron aren't used.
- **A column headed "Tag" is the item code,** and not the label, so its 212a has no known history.
- **A register of numbers alone is split at its commas.** With the lines `212a-b, d` and `213a-b`, the
  set 212 is named "d", and is complete without 212d.
- **`212a/212b` and `213 (2)` are each one entry,** 212.A.212b and 213.2. Objects labelled 212a, 212b
  and 213 have no known history.
- **A retired number is shown as the number now,** as 500 is after `300 → 500` and `500 → retired`.
  After `212b → retired`, Missing still lists 212b, with no remark.
- **Unsaved pieces are lost without a question** if another tab opens the example while they're typed.
