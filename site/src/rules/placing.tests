import ./survey { Lists }

const spoons = "50a-c|Spoon|Silver|L 5 in\n51|Key"

const shelves =
  "S1|A|50|Spoon|Silver|L 9 in\nS2|A||Spoon|Silver|L 5 in\nS3|A|50|Spoon\nS4|A|50b|Spoon"

const usual = Lists { register: spoons, inventory: shelves }

fn snapshot(lists: Lists, ledger: Ledger = Ledger()) -> Snapshot {
  survey = Survey(lists)
  Snapshot { outcome: Outcome(survey, ledger), survey, ledger }
}

test "each missing part has the waiting objects that it's a candidate of, the likeliest first" {
  var ledger = Ledger()
  ledger.rule_out("s2/spoon", "50c")
  expect snapshot(usual, ledger).gaps_in(0)
    == [Gap { part: 0, objects: [1, 2, 0] }, Gap { part: 2, objects: [2, 0] }]
}

fn s3_as_50a() -> Placement {
  survey = Survey(usual)
  Placement { object: survey.objects[2], entry: survey.entries[0] }
}

test "a choice stands if its lines have only moved, but not if either has changed or gone" {
  chosen = s3_as_50a()
  moved = Lists { register: "9|Fan\n{spoons}", inventory: "S9|B|9|Fan\n{shelves}" }
  expect snapshot(moved).allows(chosen)
  for line in ["S3|B|50|Spoon", "S3|A|5?|Spoon", "S3|A|50|Fork", "S3|A|50|Spoon|Glass", ""] {
    changed = shelves.replace("S3|A|50|Spoon", line)
    expect not snapshot(Lists { ..usual, inventory: changed }).allows(chosen)
  }

  for line in ["50a-c|Fork|Silver|L 5 in", "50a-c|Spoon|Silver", "50b-c|Spoon|Silver|L 5 in"] {
    expect not snapshot(Lists { ..usual, register: line }).allows(chosen)
  }
}

test "a choice doesn't stand once its object or its part has been decided" {
  var ledgers = List.filled(4, Ledger())
  ledgers[0].confirm("s3/spoon", "51")
  ledgers[1].confirm("s1/spoon", "50a")
  ledgers[2].rule_out("s3/spoon", "50a")
  ledgers[3].confirm("s1/spoon", "50c")
  expect ledgers.map(it => snapshot(usual, it).allows(s3_as_50a())) == [false, false, false, true]
}

test "a choice would replace a set-aside confirmation of its object, or of its part" {
  var ledger = Ledger()
  ledger.confirm("s3/spoon", "77")
  ledger.confirm("gone", "50a")
  ledger.confirm("s1/spoon", "78")
  replaced = snapshot(usual, ledger).replaced_by([s3_as_50a()])
  expect replaced.map(it => it.object) == ["s3/spoon", "gone"]
}
