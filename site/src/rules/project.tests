import ./helpers { issue_for, pieces }

fn issue_to(
  edit project: Project,
  objects: [Str],
  floor: Serial = 0,
  last: Serial = 9999,
) -> List<Serial> {
  project.issue(objects.map(object => issue_for(object)), Reserved { floor, last })
}

fn first_number_with(lists: Lists) -> Int {
  var project = Project()
  project.set_lists(lists)
  issue_to(edit project, ["key"])[0]
}

test "a new number is above every temporary number in any list" {
  expect first_number_with(Lists {}) == 1
  expect first_number_with(Lists { register: "T.7a-b|Cups" }) == 8
  expect first_number_with(Lists { register: "9|Cup, formerly t 012" }) == 13
  expect first_number_with(Lists { inventory: "S1|A|T/1?|Cup" }) == 20
  expect first_number_with(Lists { renumberings: "Old,New\nT.4,1952.3" }) == 5
  expect first_number_with(Lists { renumberings: "412 -> T.4" }) == 5
}

test "retired ranges count to their ends" {
  expect first_number_with(Lists { renumberings: "T.1–40|retired" }) == 41
  expect first_number_with(Lists { renumberings: "T.118-22, 3 (lost)|retired" }) == 123
  expect first_number_with(Lists { renumberings: "T.1 to 2000|retired" }) == 2001
}

test "other numbers and words don't hold the series back" {
  expect first_number_with(Lists { register: "412|Teapot 3|China|Ht 7 in" }) == 1
  expect first_number_with(Lists { register: "T.99999999999999999999|Cup" }) == 1
}

test "a number stays used after its line is deleted" {
  var project = Project()
  project.set_lists(Lists { renumberings: "T.9|retired" })
  project.set_lists(Lists {})
  expect issue_to(edit project, ["key", "key", "fan"]) == [10, 11]
  expect issue_to(edit project, ["box"], floor: 20) == [21]
}

test "only reserved numbers are issued" {
  var project = Project()
  expect issue_to(edit project, ["key", "fan", "box"], floor: 4, last: 6) == [5, 6]
  expect issue_to(edit project, ["box"], floor: 4, last: 6) == []
}

test "restoring an old backup doesn't wind the numbers back" {
  var project = Project()
  project.set_lists(Lists { register: "9|Key" })
  backup = copy project
  _ = issue_to(edit project, ["key"])
  project.set_lists(Lists {})
  project.restore(backup)
  expect project.lists.register == "9|Key"
  expect issue_to(edit project, ["fan"]) == [2]
}

test "any text can be searched for numbers" (text: Text) {
  _ = used_numbers.highest_in(Lists { register: "t{text}|t.1{text}" })
}

test "ruling out an entry, or retiring a number, leaves a confirmation that came first" {
  var project = Project()
  expect project.confirm("cup", "42a", []) is none
  confirmed = copy project
  project.decide(:rule_out("cup", "42a"))
  project.decide(:reopen(Holding { object: "cup", identity: :temporary(1) }))
  expect project == confirmed
}

test "a tab that missed an itemising doesn't rule a confirmed piece out of its entry" {
  var project = Project()
  expect project.confirm("cup", "212#1", []) is none
  confirmed = copy project
  project.decide(:rule_out("cup", "212"))
  expect project == confirmed
}

test "an old backup's confirmation is restored if its lists set the itemising here aside" {
  (register, is_restored) = each(("212|Service", false), ("212|Teapot\n212a|Lid", true))
  var project = Project()
  to = pieces("Cup", [1, 2])
  expect project.itemise(Revision { entry: "212", from: [], to }, []) == :saved
  project.restore(
    json.decode<Project>(
      json.fill(
        `{"lists":{"register":?},"ledger":{"identities":{"pot":{"entry":"212"}}}}`,
        register,
      )
    )
  )
  expect project.ledger.identities.has("pot") == is_restored
}

test "confirming several leaves out one that would replace a confirmation unasked" {
  var project = Project()
  expect project.confirm("cup", "42a", []) is none
  chosen = [("mug", "42a"), ("jug", "42b")].map(((object, entry)) => Holding {
    object,
    identity: :entry(entry),
  })

  project.confirm_all(chosen, [])
  expect project.ledger.identities.keys() == ["cup", "jug"]
  project.confirm_all(chosen, project.ledger.holdings())
  expect project.ledger.identities.keys().sorted() == ["jug", "mug"]
}

test "a damaged tag holds back its numbers when it isn't first on its label" {
  (label, next) = each(("41 T.[1 or 7]", 8), ("4?; T.[1 or 7]", 8), ("41; T.…1", 2))
  inventory = "S1 | Top | {label} | Key\nS2 | Top | | Bell"
  expect first_number_with(Lists { register: "41 | Key\n42 | Key", inventory }) == next
}

test "retired numbers that are joined by words are held back" {
  retired = each("T.1 through 40", "T.5 or 40", "T no. 40")
  expect first_number_with(Lists { renumberings: "{retired} | retired" }) == 41
}
