import ./helpers { issue_for, pieces }

test "confirming moves an object, and displaces the one that had its entry" {
  var ledger = Ledger()
  ledger.confirm("cup", "42a")
  ledger.confirm("cup", "42b")
  expect ledger.identities.values() == [:entry("42b")]
  ledger.confirm("mug", "42b")
  expect ledger.identities.keys() == ["mug"]
}

test "confirming and ruling out each undo the other" {
  var ledger = Ledger()
  ledger.confirm("cup", "42a")
  ledger.rule_out("cup", "42a")
  expect ledger.identities.is_empty()
  ledger.confirm("cup", "42a")
  expect not ledger.is_ruled_out("cup", "42a")
}

test "numbers go on from the highest, whatever has been retired" {
  var ledger = Ledger()
  ledger.reserve(4)
  expect ledger.issue(issue_for("key")) == 5
  expect ledger.issue(issue_for("key")) is none
  ledger.confirm("key", "9")
  expect ledger.issue(issue_for("key")) is none
  ledger.reopen("key")
  expect ledger.issue(issue_for("key")) == 6
  ledger.reopen_all()
  expect ledger.issue(issue_for("fan")) == 7
  ledger.reserve(max_serial)
  expect ledger.issue(issue_for("box")) is none
}

test "a backup restores a new browser, but revives nothing in the old one" {
  var ledger = Ledger()
  _ = ledger.issue(issue_for("key"))
  ledger.confirm("cup", "42a")
  ledger.rule_out("cup", "42b")
  backup = json.decode<Ledger>(json.encode(ledger))

  var fresh = Ledger()
  fresh.merge(backup)
  expect fresh == ledger

  ledger.reopen("key")
  _ = ledger.issue(issue_for("fan"))
  ledger.merge(backup)
  expect not ledger.identities.has("key") and ledger.identities.get("fan") == :temporary(2)

  fresh.merge(ledger)
  expect fresh == ledger
}

test "a saved ledger that breaks a rule isn't loaded" {
  expect json.try_decode<Ledger>(`{"identities":{"a":{"entry":"1"}}}`) is not none
  expect json.try_decode<Ledger>(`{"identities":{"a":{"entry":"1"},"b":{"entry":"1"}}}`) is none
  expect json.try_decode<Ledger>(`{"identities":{"a":{"temporary":1}}}`) is none
}

type Act = issue(u8) | confirm(u8, u8) | reopen(u8) | reopen_all | back_up | restore

test "no number is handed out twice, whatever is done in between" (acts: List<Act>) {
  var ledger = Ledger(), backup = Ledger(), handed_out = Set<Int>()
  for act in acts {
    match act {
      :issue(object) => if ledger.issue(issue_for("{object % 3}")) is some(serial) {
        expect handed_out.add(serial)
      }
      :confirm(object, entry) => ledger.confirm("{object % 3}", "{entry % 3}")
      :reopen(object) => ledger.reopen("{object % 3}")
      :reopen_all => ledger.reopen_all()
      :back_up => backup = ledger
      :restore => ledger.merge(backup)
    }
  }
}

test "an old backup doesn't undo what has been decided since" {
  var ledger = Ledger()
  ledger.confirm("cup", "42a")
  ledger.rule_out("mug", "42a")
  backup = copy ledger
  ledger.confirm("mug", "42a")
  _ = ledger.issue(issue_for("cup"))
  corrected = copy ledger
  ledger.merge(backup)
  expect ledger == corrected and ledger.count_lacking(backup) == 2
}

test "a number that two browsers gave to different objects is counted as left out" {
  var ledger = Ledger(), backup = Ledger()
  _ = ledger.issue(issue_for("key"))
  _ = backup.issue(issue_for("fan"))
  ledger.merge(backup)
  expect ledger.identities.keys() == ["key"] and ledger.count_lacking(backup) == 1
}

// Gives 212 these pieces, with a yes to any question.
fn itemise(edit ledger: Ledger, to: [Piece]) {
  revision = Revision { entry: "212", from: ledger.pieces_of("212"), to }
  expect ledger.itemise(revision, ledger.holdings()) == :saved
}

test "itemising asks about the object that was all of the entry, and removing asks about a piece's" {
  var ledger = Ledger()
  ledger.confirm("pot", "212")
  ledger.confirm("jug", "300")
  first = Revision { entry: "212", from: [], to: pieces("Cup", [1, 2, 3]) }
  pot = Holding { object: "pot", identity: :entry("212") }
  expect ledger.itemise(first, []) == :would_undo([pot]) and ledger.itemisings.is_empty()
  expect ledger.itemise(first, [pot]) == :saved and ledger.identities.keys() == ["jug"]

  ledger.confirm("cup", "212#2")
  ledger.confirm("mug", "212#3")
  second = Revision { entry: "212", from: first.to, to: pieces("Mug", [1, 3]) }
  cup = Holding { object: "cup", identity: :entry("212#2") }
  expect ledger.itemise(second, [pot]) == :would_undo([cup])
  expect ledger.itemise(second, [cup]) == :saved
  expect ledger.identities.values() == [:entry("300"), :entry("212#3")]
}

test "a revision of pieces that have changed since is refused, and a reset frees no number" {
  var ledger = Ledger()
  itemise(edit ledger, pieces("Cup", [1, 2]))
  stale = Revision { entry: "212", from: [], to: pieces("Plate", [1, 2]) }
  expect ledger.itemise(stale, []) == :overtaken
  ledger.reopen_all()
  expect ledger.pieces_of("212") == [] and ledger.itemise(stale, []) == :overtaken
}

test "ruling out an entry rules out its pieces, but not a listed number that's spelled like one" {
  var ledger = Ledger()
  ledger.rule_out("cup", "212")
  ledger.rule_out("mug", "212#1")
  expect ledger.is_ruled_out("cup", "212#7") and not ledger.is_ruled_out("cup", "212.7")
  expect ["212", "212#2", "212.1"].all(entry => not ledger.is_ruled_out("mug", entry))
  ledger.confirm("cup", "212#7")
  expect not ledger.is_ruled_out("cup", "212#7")
}

// Three cups, of which the second is found, and the third isn't the mug.
fn with_cups() -> Ledger {
  var ledger = Ledger()
  itemise(edit ledger, pieces("Cup", [1, 2, 3]))
  ledger.confirm("cup", "212#2")
  ledger.rule_out("mug", "212#3")
  ledger
}

test "a backup's itemising is added with its decisions, and none is counted for a removed piece" {
  var backup = with_cups(), fresh = Ledger()
  fresh.merge(json.decode<Ledger>(json.encode(backup)))
  expect fresh == backup

  itemise(edit backup, pieces("Cup", [1, 2]))
  fresh = Ledger()
  fresh.merge(backup)
  expect fresh.itemisings == backup.itemisings and fresh.count_lacking(backup) == 0
}

test "removed pieces stay removed" {
  var ledger = with_cups()
  itemise(edit ledger, if each(true, false) { pieces("Cup", [1, 3]) } else { [] })
  before = copy ledger
  ledger.merge(with_cups())
  expect ledger == before and ledger.count_lacking(with_cups()) == 3
}

test "an itemising that differs is left out with its decisions, but uses up its numbers" {
  var ledger = Ledger()
  itemise(edit ledger, pieces("Plate", [1, 2]))
  ledger.merge(with_cups())
  expect ledger.pieces_of("212") == pieces("Plate", [1, 2])
    and ledger.itemisings["212"].highest == 3
  expect ledger.identities.is_empty() and ledger.ruled_out.is_empty()
  ledger.confirm("cup", "212#2")
  expect ledger.count_lacking(with_cups()) == 3
}

test "an itemising that would undo a confirmation is left out until that's taken back" {
  var ledger = Ledger(), plates = Ledger()
  ledger.confirm("pot", "212")
  ledger.merge(with_cups())
  expect ledger.pieces_of("212") == [] and ledger.identities.keys() == ["pot"]
  ledger.reopen("pot")
  if each(true, false) {
    ledger.merge(with_cups())
    expect ledger == with_cups()
  } else {
    itemise(edit plates, pieces("Plate", [1, 2]))
    ledger.merge(plates)
    expect ledger.pieces_of("212") == []
  }
}

test "what a backup says of a whole entry doesn't go against its pieces here" {
  var ledger = with_cups(), backup = Ledger()
  backup.confirm("pot", "212")
  backup.rule_out("cup", "212")
  ledger.merge(backup)
  expect ledger == with_cups() and ledger.count_lacking(backup) == 2
}

type Turn =
  | add
  | remove(u8)
  | undo
  | place(u8, u8)
  | confirm_whole
  | take_back
  | back_up
  | restore(u8)

// Each piece gets a name of its own, so that it can be told from another with its number.
test "in two browsers that trade backups, no number or confirmation passes to another piece" (
  turns: List<(Bool, Turn)>,
) {
  var ledgers = [Ledger(), Ledger()], backups = [Ledger()].list(), placed = Set<(Text, Text)>()
  var names = Map<(Int, Int), Text>(), removed = Set<(Int, Int)>()
  for at, (is_second, turn) in turns {
    browser = if is_second { 1 } else { 0 }
    edit ledger = ledgers[browser]
    had = ledger.pieces_of("212")
    match turn {
      :add => {
        highest = ledger.itemisings.get("212")?.highest else 0
        if had.size < 9 {
          itemise(edit ledger, had + pieces("{at}", [highest + 1, highest + 2]))
        }
      }
      :remove(pick) => if had.size > 2 {
        itemise(edit ledger, had.filter(it => it != had[Int(pick) % had.size]))
      }
      :undo => itemise(edit ledger, [])
      :place(object, pick) => if had.get(pick % 4) is some(piece) {
        ledger.confirm("{object % 3}", piece_id("212", piece.serial))
        placed.add(("{object % 3}", piece.name))
      }
      :confirm_whole => if had.is_empty() { ledger.confirm("pot", "212") }
      :take_back => ledger.reopen("pot")
      :back_up => backups.push(ledger)
      :restore(pick) => ledger.merge(backups[Int(pick) % backups.size])
    }

    has = ledger.pieces_of("212")
    for piece in had.filter(it => not has.has(it)) { removed.add((browser, piece.serial)) }

    for piece in has {
      expect names.get_or_insert((browser, piece.serial), piece.name) == piece.name
      expect not removed.has((browser, piece.serial))
    }

    for object, identity in ledger.identities {
      expect if object == "pot" {
        has.is_empty()
      } else {
        has.any(
          it => identity == :entry(piece_id("212", it.serial)) and placed.has((object, it.name))
        )
      }
    }
  }
}
