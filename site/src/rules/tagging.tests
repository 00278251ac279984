import ./helpers { earlier_work, listed, numbered, numbers, saved_today, survey_of }
import ./project { Project }
import ./survey { Lists }

// Each test runs twice: once as today's page saves these lists in place of the lines `before`, and
// once as they open in work from an earlier version.
fn either_way(before: [Text], lists: Lists, ledger: Ledger) -> Project {
  if each(true, false) { saved_today(before, lists, ledger) } else { earlier_work(lists, ledger) }
}

fn refusals(work: Project) -> List<Refusal?> {
  survey = survey_of(work)
  refused = Tags(survey, work.ledger).refused
  List.filled_by(survey.objects.size, object => copy refused.get(object))
}

const key_and_bell: List<Text> = ["|Top||Key|Iron", "|Low||Bell|Brass"]

test "a tag is followed whatever the rest of its line has become" {
  before = each("|Top||Key|Iron", "S1|Top||Key|Iron")
  after = each("|Top|T.1|Key|Iron", "S1|Top|T1|Key|Iron", "S1|Top|T.1|Latch", "B70|Bay|t.01|Hook")
  work = either_way([before], listed([after]), numbered([before]))
  expect numbers(work) == ["T.1"] and refusals(work) == [none]
}

test "a damaged or doubled tag isn't followed, nor one that wasn't issued" {
  lists = listed(["T.?", "T.1 or T.2", "T.40", "T.1a"].map(label => "|Top|{label}|Key|Iron"))
  work = either_way(key_and_bell, lists, numbered(key_and_bell))
  expect numbers(work) == ["", "", "", ""]
  expect refusals(work) == [:damaged, :several, :not_issued("T.40"), :not_issued("T.1a")]
}

test "a number that the register lists is the register's" {
  (register, renumberings, label, filled) = each(
    ("T.1|Key", "", "T.1", "T.1"),
    ("T.01|Key", "", "T.1 tied on", ""),
    ("T.1a-b|Keys", "", "T.1", ""),
    ("9|Key", "T.1|9", "T.1", "9"),
    ("1911.T.1|Key", "", "1911 T 1", "1911.T.1"),
  )
  lists = listed(["|Top|{label}|Key|Iron"], register, renumberings)
  work = either_way(key_and_bell, lists, numbered(key_and_bell))
  expect numbers(work) == [filled] and refusals(work) == [:in_register]
}

test "a tag doesn't bring a number out of retirement" {
  var ledger = numbered(key_and_bell)
  key = ledger.issues[1].object
  if each(true, false) { ledger.reopen(key) } else { ledger.confirm(key, "300") }
  work = either_way(key_and_bell, listed(["|Top|T.1|Key|Iron"]), ledger)
  expect numbers(work) == [""] and refusals(work) == [:retired(1)]
}

test "an object keeps its confirmation or its own number, and is no rival for the tag" {
  before: List<Text> = ["S1|Top||Key", "S2|Low||Bell"]
  var ledger = numbered(before)
  ledger.confirm("s3/jug", "300")
  ledger.confirm("s4/fan", "gone")
  lists = listed(["S2|Low|T.1|Bell", "S3|Low|T.1|Jug", "S4|Low|T.1|Fan", "B70|Top|T.1|Key"])
  work = either_way(before, lists, ledger)
  expect numbers(work) == ["T.2", "300", "", "T.1"]
  expect refusals(work) == [:has_another(2), :confirmed, :confirmed, none]
}

test "an object that's still listed keeps its number from another with its tag" {
  key = each("S1|Top||Key|Iron", "S1|Top|T.1|Key|Iron", "|Top||Key|Iron")
  work = either_way([key], listed(["|Low|T.1|Bell|Brass", key]), numbered([key]))
  expect numbers(work) == ["", "T.1"] and refusals(work) == [:still_listed(1, 1), none]
}

test "two objects with one tag both wait, unless one is the numbered line with its tag recorded" {
  before: List<Text> = ["|Bay 1/2||Key|Iron"]
  moved = either_way(before, listed(["|Low|T.1|Key|Iron", "|Top|t1|Key|Iron"]), numbered(before))
  expect numbers(moved) == ["", ""] and refusals(moved) == [:shared(1, 1), :shared(1, 0)]
  recorded =
    either_way(before, listed(["|Low|T.1|Key|Iron", "|Bay 1/2|T/1|Key|Iron"]), numbered(before))
  expect numbers(recorded) == ["", "T.1"] and refusals(recorded) == [:shared(1, 1), none]
}

test "a tagged object isn't matched automatically, like any that has a number" {
  register = "41|Key|Iron|4 in"
  lists = Lists { register, inventory: "B70|Top|41, T.1|Key|Iron|4 in" }
  expect numbers(either_way([], lists, Ledger())) == ["41"]
  expect numbers(either_way(key_and_bell, lists, numbered(key_and_bell))) == ["T.1"]
}
