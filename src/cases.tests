import ./fixtures { new_case, one_of_staff, two_sites }

test "an earlier build's first approval of an emergency counts, but not what was read before one" {
  (people, sue) = one_of_staff()
  (state, opened) = (two_sites(), new_case(""))

  // Those builds gave this fingerprint whether or not the case had had an emergency.
  fingerprint = "ebf4e5744e60cdf9cd1662d4e69d1983e00d14de753aa3436b3dbdb7878795f8"
  is_renewal = each(false, true)
  first = Approval { by: sue, fingerprint }
  var case = Case { ..opened, has_had_emergency: is_renewal, emergency_approval: first }
  proposed = proposal.for_emergency(state.nodes, state.removals, case, [0])
  expect (proposed.fingerprint() != fingerprint) == is_renewal
  second = Approval { by: "sam", fingerprint: proposed.fingerprint() }
  expect case.approve_emergency(proposed, second, people, Moment.epoch() + 1h)

  next = proposal.for_emergency(state.nodes, state.removals, case, [0])
  expect next.fingerprint() != fingerprint and next.fingerprint() != second.fingerprint
}

// First approvals are saved by their fingerprints, so new ones would make them all lapse.
test "in each round, an emergency has the fingerprint that earlier builds gave it" {
  state = two_sites()
  fingerprints = [0, 1, 2].map(emergency_count => {
    case = Case { ..new_case(""), has_had_emergency: true, emergency_count }
    proposal.for_emergency(state.nodes, state.removals, case, [0]).fingerprint()
  })

  expect fingerprints == [
    "ac3851cd242d0509a5e9186b5fef72cfa2e9bd52f4d724f385a8e71b4669b37d",
    "d43d74c0019e553ada409fd8949725fad225995e3af216514d7810377374f16a",
    "ecfca7f857c361955bcf7723c3cc0778d7b4e8ffbb2276a6ca2e11ccce04043d",
  ]
}
