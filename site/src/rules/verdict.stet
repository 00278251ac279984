// What one kind of evidence says about whether an object is a register entry.
pub table Verdict | phrase: Str    | weight: Int {
  agrees          | "agrees"       | 4
  near            | "could fit"    | 1
  unknown         | "not compared" | 0
  differs         | "differs"      | -6
}
