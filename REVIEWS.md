# Reviews

## 2027-01-09, at 37939f3

I read the rules, the state and most of the screens, and drove the page in Chromium. I tried tags on
lines with and without item codes, on lines that read the same and on the wrong line, and about
twenty ways of writing a tag. I also tried mixed separators, most of README's limits, and a reload.
A backup that's cut short or restored twice, full storage and the ticket's case 7 all behaved, and
so did 3,000 objects of which 1,500 were tagged. I didn't try two tabs at once.

Below, an inventory with no item codes has the headings `Shelf | Label | Description | Material`.
The rules and cases are those of the ticket "Know a numbered object by the tag that I tied on".

### Bugs, worst first

**1. One object's tag takes back or changes another object's confirmation.** "A tag never makes,
changes or takes back a confirmation" must hold, so in each of these, a line that I didn't touch
should keep what it had.

- *A tagged object goes.* The register is `41a-b | Key | Iron`, and the inventory is
  `Case | 41a | Key | Iron` and `Top | | Key | Iron`. Give the second T.1, and change its line to
  `Bay 4 | T.1 | Door key | Iron`. Later, add another key as `Top | | Key | Iron`, and confirm it as
  41b. The set is complete. Now delete the door key's line, or change its label to `T.?`.
  - Right: the set stays complete, and T.1 is "Not in the inventory", as in cases 2 and 5.
  - Seen: the new key loses 41b and **has T.1**, the set is 1 of 2, and Numbers shows T.1 in use on
    Top. A notice says that a confirmation's object or entry "was changed or removed", though neither
    was. No two lines ever read the same in one inventory, so README's limit doesn't cover this.
  - Ordinary work does it too. With the register `41 | Key | Iron` and `42 | Key | Iron`, and no key
    in Case, confirm the new key as 42 and the door key as 41. Then change the door key's label from
    `T.1` to `41`. The other key loses 42, and waits again.
- *A tag is typed on the wrong line.* The register is `41 | Key | Iron` and `42 | Key | Iron`. The
  inventory has `Top | 4? | Key | Iron` on lines 2, 3 and 4, and then `Low | | Lock | Iron`. Give
  line 2 T.1, and confirm line 3 as 41 and line 4 as 42. Change only the lock's label, to `T.1`.
  - Seen: line 2, which was never confirmed, is **Confirmed** as 41. Line 3 is confirmed as 42, and
    line 4 waits. There's no notice.
- *An object's own tag is recorded, with a corrected description and material.* The register is
  `41 | Key | Iron`, and the inventory has `Top | | Key | Iron` twice. Give the first T.1, and confirm
  the second as 41. Change the first to `Top | T.1 | Latch lifter | Brass`.
  - Seen: the second key loses 41 and has T.1, and the latch lifter has no known history. README's
    "Lines that read the same" allows for that, but it breaks both of the rules that must hold.

**2. A line with a different separator from the rest is misread, and no problem is reported.** Lists
says "Separate them with tabs, bars, commas or semicolons", and one would paste a spreadsheet and
then type one more line.

- The register is `212a-c | Cup | China`. The inventory has `S1⇥Top⇥212a⇥Cup⇥China` and
  `S2⇥Top⇥212b⇥Cup⇥China`, where ⇥ is a tab, and then `S3 | Low | 212c | Cup | China`.
  - Right: the set is complete, or line 3 is reported as a problem.
  - Seen: the whole line is the item code of an "Object" with no label. It has **no known history**,
    and 212c is missing. Only the table in Lists shows that something is wrong.
- The register is `212 | Cup` and `213 | Jug`, the inventory is `S1 | Top | 500 | Cup` and
  `S2 | Top | 501 | Jug`, and the renumberings are `212, 500` and `213 → 501`.
  - Right: S1 is 212, or line 1 is reported.
  - Seen: 212 and 500 are both read as **retired**. S1 has no known history, and 212 is missing.

**3. Recording a tag can cost an object its candidates, and give it a wrong one.** Rule 2 says that
it keeps them. The register is `1911.41 | Key`, `1911.42 | Key` and `45 | Jug`.
`S1 | Top | 1911 4? | Key | Iron` has the candidates 1911.41 and 1911.42. Give it T.1, and change its
label to `1911 4?; T.1`, as in case 4.

- Seen: its only candidate is **the jug, 45**. Missing says that the jug might be S1, and has nothing
  for either key. As the object doesn't wait, nothing draws attention to it.
- `C 4?`, with C.41 and C.42, does the same. `…c`, with 41c and 42c, has no candidates once it's
  `…c; T.1`. `30[3 or 8]; T.1` gains 301.

**4. With no item code, an object that has a confirmation or another number gives it up for a tag.**
Rule 3 says that it keeps that, and README adds "even one that's set aside". Only the label changes
in each of these, so the tag shouldn't be followed, and Identify should say why.

- Case 6 without codes: `Top | | Key | Iron` is T.1, and `Low | | Bell | Brass` T.2. Delete the key's
  line, and label the bell `T.1`. Seen: the bell has T.1, and T.2, "Bell", is "Not in the inventory".
- The register is `41 | Key | Iron` and `42 | Key | Iron`. Confirm `Top | 4? | Key | Iron` as 41, and
  give the bell T.1. Delete the bell's line, and label the key `4?; T.1`. Seen: the key has T.1, its
  confirmation is set aside, and it doesn't wait to be identified again.

**5. A label with two T numbers, or a damaged tag, can be followed.** Rule 3 says that neither is.
Number the key and the bell as in case 1, and replace both lines with
`Bay 4 | T.1 or 2 | Bell | Brass`.

- Right: it has neither number, and Identify says why, as it does for `T.1 or T.2`.
- Seen: the bell has the key's T.1. `T.1 & 2`, `T.1, 2` and `T.1 to 3` are followed too, with no
  remark. So are `T.1. . .`, `T.1 …`, `T.1 [torn]` and `T.1(?)`, though `T.1...` isn't.

**6. A number after a tag on a label makes the series jump, for good.** Give a key T.1, and label it
`T.1; 212`, where 212 is an old number on it.

- Right: the next number is T.2, as it is after `212; T.1`. No list has had T.212, and the page itself
  follows the label as having just one T number.
- Seen: the next object is given **T.213**, even after the label is corrected. `T.1, 2027` makes the
  next T.2028, and `T.1; 4?` makes it T.5.

### For the owner to decide

All but the last are named in README.md. I saw each one.

- **Moving one of two lines that read the same changes the other's confirmation.** Two of
  `Top | 4? | Key | Iron` are confirmed as 41 and 42. Move the first to Bay 4, and the second is
  "Confirmed" as 41, while 42 is missing. The notice says only that one confirmation was set aside.
- **A wrong tag takes the number from a line that's still listed, and has no twin.**
  `Top | | Key | Iron` has T.1. Add `Bay 2 | T.1 | Lock |`, and the lock has it. The key has no known
  history.
- **Recording a tag forgets what was ruled out,** if there's no item code. Rule out 41 and 42 for `4?`,
  give it T.1, and label it `4?; T.1`. Missing says again that both might be that key.
- **A backup's confirmation displaces a tagged number without a word.** `4?; T.1` has T.1 here, and is
  confirmed as 41 in a browser that has only the lists. Restore that browser's backup. It says "The
  backup was restored", the key is 41, and T.1 is "Not in the inventory", neither kept nor retired.
- **A tag that isn't seen gets no reason in Identify,** though rule 4 asks for one: `41/T.1`, `“T.1”`
  and `?T.1`.
- **A set can be complete without its main object.** `412 | Pair of scissors`, above `412a | Sheath`
  and `412b | Chain`, is complete with no scissors.
- **`?12` is matched automatically with 212,** though the register has a 12 of the same material and
  size.
- **`Acc.212a` and `212b-faint` have no known history,** beside a missing 212a and 212b.
- **`52.1-3` isn't complete** until an unrelated 52.9 is found.
- **After `303 → 304` and `302 → 303`,** Missing gives 304 as the present number of both.
- **One item code T999999999 ends the series.**
- **Roman part numbers are read as letters.** The pair `212i-ii` is a set of 27, from i to z and on to
  ii, so it's never complete. No problem is reported.
