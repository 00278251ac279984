import ../helpers { issue_for, itemise, pieces }

test "a backup restores a new browser, but revives nothing in the old one" {
  var ledger = Ledger()
  _ = ledger.issue(issue_for("key"))
  ledger.confirm("cup", "42a")
  ledger.rule_out("cup", "42b")
  backup = json.decode<Ledger>(json.encode(ledger))

  var fresh = Ledger()
  fresh.merge(backup)
  expect fresh == ledger

  ledger.reopen("key")
  _ = ledger.issue(issue_for("fan"))
  ledger.merge(backup)
  expect not ledger.identities.has("key") and ledger.identities.get("fan") == :temporary(2)

  fresh.merge(ledger)
  expect fresh == ledger
}

test "an old backup doesn't undo what has been decided since" {
  var ledger = Ledger()
  ledger.confirm("cup", "42a")
  ledger.rule_out("mug", "42a")
  backup = copy ledger
  ledger.confirm("mug", "42a")
  _ = ledger.issue(issue_for("cup"))
  corrected = copy ledger
  ledger.merge(backup)
  expect ledger == corrected and ledger.count_lacking(backup) == 2
}

test "a number that two browsers gave to different objects is counted as left out" {
  var ledger = Ledger(), backup = Ledger()
  _ = ledger.issue(issue_for("key"))
  _ = backup.issue(issue_for("fan"))
  ledger.merge(backup)
  expect ledger.identities.keys() == ["key"] and ledger.count_lacking(backup) == 1
}

// Three cups, of which the second is found, and the third isn't the mug.
fn with_cups() -> Ledger {
  var ledger = Ledger()
  itemise(edit ledger, pieces("Cup", [1, 2, 3]))
  ledger.confirm("cup", "212#2")
  ledger.rule_out("mug", "212#3")
  ledger
}

test "a backup's itemising is added with its decisions, and none is counted for a removed piece" {
  var backup = with_cups(), fresh = Ledger()
  fresh.merge(json.decode<Ledger>(json.encode(backup)))
  expect fresh == backup

  itemise(edit backup, pieces("Cup", [1, 2]))
  fresh = Ledger()
  fresh.merge(backup)
  expect fresh.itemisings == backup.itemisings and fresh.count_lacking(backup) == 0
}

test "removed pieces stay removed" {
  var ledger = with_cups()
  itemise(edit ledger, if each(true, false) { pieces("Cup", [1, 3]) } else { [] })
  before = copy ledger
  ledger.merge(with_cups())
  expect ledger == before and ledger.count_lacking(with_cups()) == 3
}

test "an itemising that differs is left out with its decisions, but uses up its numbers" {
  var ledger = Ledger()
  itemise(edit ledger, pieces("Plate", [1, 2]))
  ledger.merge(with_cups())
  expect ledger.pieces_of("212") == pieces("Plate", [1, 2])
    and ledger.itemisings["212"].highest == 3
  expect ledger.identities.is_empty() and ledger.ruled_out.is_empty()
  ledger.confirm("cup", "212#2")
  expect ledger.count_lacking(with_cups()) == 3
}

test "an itemising that would undo a confirmation is left out until that's taken back" {
  var ledger = Ledger(), plates = Ledger()
  ledger.confirm("pot", "212")
  ledger.merge(with_cups())
  expect ledger.pieces_of("212") == [] and ledger.identities.keys() == ["pot"]
  ledger.reopen("pot")
  if each(true, false) {
    ledger.merge(with_cups())
    expect ledger == with_cups()
  } else {
    itemise(edit plates, pieces("Plate", [1, 2]))
    ledger.merge(plates)
    expect ledger.pieces_of("212") == []
  }
}

test "what a backup says of a whole entry doesn't go against its pieces here" {
  var ledger = with_cups(), backup = Ledger()
  backup.confirm("pot", "212")
  backup.rule_out("cup", "212")
  ledger.merge(backup)
  expect ledger == with_cups() and ledger.count_lacking(backup) == 2
}

type Turn =
  | add
  | remove(u8)
  | undo
  | place(u8, u8)
  | confirm_whole
  | take_back
  | back_up
  | restore(u8)

// Each piece gets a name of its own, so that it can be told from another with its number.
test "in two browsers that trade backups, no number or confirmation passes to another piece" (
  turns: List<(Bool, Turn)>,
) {
  var ledgers = [Ledger(), Ledger()], backups = [Ledger()].list(), placed = Set<(Text, Text)>()
  var names = Map<(Int, Int), Text>(), removed = Set<(Int, Int)>()
  for at, (is_second, turn) in turns {
    browser = if is_second { 1 } else { 0 }
    edit ledger = ledgers[browser]
    had = ledger.pieces_of("212")
    match turn {
      :add => {
        highest = ledger.itemisings.get("212")?.highest else 0
        if had.size < 9 {
          itemise(edit ledger, had + pieces("{at}", [highest + 1, highest + 2]))
        }
      }
      :remove(pick) => if had.size > 2 {
        itemise(edit ledger, had.filter(it => it != had[Int(pick) % had.size]))
      }
      :undo => itemise(edit ledger, [])
      :place(object, pick) => if had.get(pick % 4) is some(piece) {
        ledger.confirm("{object % 3}", piece_id("212", piece.serial))
        placed.add(("{object % 3}", piece.name))
      }
      :confirm_whole => if had.is_empty() { ledger.confirm("pot", "212") }
      :take_back => ledger.reopen("pot")
      :back_up => backups.push(ledger)
      :restore(pick) => ledger.merge(backups[Int(pick) % backups.size])
    }

    has = ledger.pieces_of("212")
    for piece in had.filter(it => not has.has(it)) { removed.add((browser, piece.serial)) }

    for piece in has {
      expect names.get_or_insert((browser, piece.serial), piece.name) == piece.name
      expect not removed.has((browser, piece.serial))
    }

    for object, identity in ledger.identities {
      expect if object == "pot" {
        has.is_empty()
      } else {
        has.any(
          it => identity == :entry(piece_id("212", it.serial)) and placed.has((object, it.name))
        )
      }
    }
  }
}
