// What's been established about one location of a case.

// `is_open`: the case is still about it. `awaits_ruling`: a party has answered, and staff haven't.
pub table Finding | is_open: Bool | awaits_ruling: Bool {
  reported        | true          | false
  contested       | true          | true
  fix_claimed     | true          | true
  upheld          | true          | false
  dismissed       | false         | false
  fixed           | false         | false
}

// What a party says.
pub table Answer | finding: Finding {
  fix            | :fix_claimed
  contest        | :contested
}

// What staff decide.
pub table Ruling | finding: Finding {
  uphold         | :upheld
  dismiss        | :dismissed
  confirm_fix    | :fixed
}

// A party may answer for what was upheld against an earlier answer, so that nobody above them can
// use up their right to.
pub fn Finding.takes_answer(self) -> Bool { @is_open and not @awaits_ruling }

// Only an answer can be overruled. What nobody answers is upheld when the turns are over.
pub fn Finding.takes_ruling(self, ruling: Ruling) -> Bool {
  if ruling is :uphold { @awaits_ruling } else { @is_open }
}
