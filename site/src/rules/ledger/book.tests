import ../helpers { issue_for }

test "numbers go on from the highest, whatever has been retired" {
  var ledger = Ledger()
  ledger.reserve(4)
  expect ledger.issue(issue_for("key")) == 5
  expect ledger.issue(issue_for("key")) is none
  ledger.confirm("key", "9")
  expect ledger.issue(issue_for("key")) is none
  ledger.reopen("key")
  expect ledger.issue(issue_for("key")) == 6
  ledger.reopen_all()
  expect ledger.issue(issue_for("fan")) == 7
  ledger.reserve(max_serial)
  expect ledger.issue(issue_for("box")) is none
}

type Act = issue(u8) | confirm(u8, u8) | reopen(u8) | reopen_all | back_up | restore

test "no number is handed out twice, whatever is done in between" (acts: List<Act>) {
  var ledger = Ledger(), backup = Ledger(), handed_out = Set<Int>()
  for act in acts {
    match act {
      :issue(object) => if ledger.issue(issue_for("{object % 3}")) is some(serial) {
        expect handed_out.add(serial)
      }
      :confirm(object, entry) => ledger.confirm("{object % 3}", "{entry % 3}")
      :reopen(object) => ledger.reopen("{object % 3}")
      :reopen_all => ledger.reopen_all()
      :back_up => backup = ledger
      :restore => ledger.merge(backup)
    }
  }
}
