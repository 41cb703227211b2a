// An emergency blocks some of a case's locations at once, while its parties still have their turns.
part of cases

fn Category.is_urgent(self) -> Bool { self is :phishing | :malware | :illegal_content }

// Returns these ids, lowest first and each once, if an emergency may be approved for them.
pub fn Case.choose_for_emergency(self, ids: [Int]) -> List<Int> {
  if not @category.is_urgent() {
    fail error.conflict("that kind of abuse has to wait for the turns", code: "wrong_category")
  }

  if @stage is not :escalating(_) {
    fail error.conflict("the case's turns are over", code: "wrong_status")
  }

  var chosen = ids.sorted()
  chosen.dedup()
  _ = error.check_field("locations", chosen.first(), "can't be empty")
  findings = chosen.map(id => location_at(@locations, id).finding)
  if not findings.all(finding => finding.is_open) {
    fail error.conflict("a location has been dismissed or fixed", code: "wrong_finding")
  }

  chosen
}
