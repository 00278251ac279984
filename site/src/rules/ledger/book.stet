// The book of temporary numbers.
part of ledger

// Whether the number has been issued, and isn't retired.
pub fn Ledger.is_in_use(self, serial: Serial) -> Bool {
  @issues.get(serial) is some(issue) and @identities.get(issue.object) == :temporary(serial)
}

// Notes that the numbers up to `serial` have been used elsewhere.
pub fn Ledger.reserve(edit self, serial: Serial) {
  claim @highest == max(old @highest, serial)

  @highest = max(@highest, serial)
}

// Returns none if the object already has an entry or a number, or if the numbers have run out.
pub fn Ledger.issue(edit self, issue: Issue) -> Serial? {
  claim (result is none) == ((old @identities).has(issue.object) or old @highest == max_serial)
  claim if result is none { identical(self, old self) }
  claim only_adds(old self, self)
  claim if result is some(serial) {
    serial > old @highest
      and not (old @issues).has(serial)
      and @identities.get(issue.object) == :temporary(serial)
  }

  if @identities.has(issue.object) or @highest == max_serial { return none }
  @highest += 1
  @issues[@highest] = issue
  @identities[issue.object] = :temporary(@highest)
  @highest
}

pub fn Ledger.retire(edit self, serial: Serial) {
  claim not @is_in_use(serial)
  claim every object, identity in old @identities {
    identity == :temporary(serial) or @identities.get(object) == identity
  }

  @identities.retain((_, identity) => identity != :temporary(serial))
}
