// What one kind of evidence says about whether an object is a register entry.
pub table Verdict | word: Str    | weight: Int {
  agrees          | "Agrees"     | 4
  near            | "Near"       | 1
  unknown         | "Can't tell" | 0
  differs         | "Differs"    | -6
}
