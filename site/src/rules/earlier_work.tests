// Where work that was saved with no order of twins opens otherwise than today's.
import ./helpers { earlier_work, issue_for, listed, numbered, numbers, saved_today, survey_of }

test "a line that reads as before keeps its number from a tag, unless earlier work had given it up" {
  spoon = "|Top||Spoon|Silver"
  (lists, ledger) = (listed(["|Bay|T.1|Old spoon|Pewter", spoon]), numbered([spoon]))
  expect numbers(saved_today([spoon], lists, ledger)) == ["", "T.1"]
  expect numbers(earlier_work(lists, ledger)) == ["T.1", ""]
}

test "in earlier work, deciding between two objects with one tag moves no other line's decisions" {
  key = "|Top||Key|Iron"
  var ledger = numbered([key])
  ledger.confirm("/top//key/iron/#2", "2")
  _ = ledger.issue(issue_for("/top//key/iron/#3"))
  lines: List<Text> = [
    key,
    "|Low||Lock|Iron",
    key,
    key,
    "|Bay|T.1|Door key|Iron",
    "|Bay|T1|Door key|Iron",
  ]
  var work = earlier_work(listed(lines, "1-40|Fans"), ledger)
  work.keep_guessed_order()
  expect work.confirm(survey_of(work).objects[5].id, "9", []) is none
  expect numbers(work) == ["T.1", "", "2", "T.2", "", "9"]
}
