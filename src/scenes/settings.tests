// The settings that the service refuses to start with.
import server/scenarios { send_sigterm, start }
import ./helpers { with_world }

test "a length of zero stops a start, which names the setting and leaves the data" with scenarios {
  with_world(w => {
    case = w.block_urgently(["shop.example/a"])
    before = w.sam.reading_of(case)
    send_sigterm()
    for name in ["TURN_LENGTH", "EMERGENCY_LENGTH"] {
      refused = scenarios.run_command("{name}=0s")
      expect refused.exit_code == 2 and refused.stderr.contains(name)
    }

    start([])
    expect w.sam.reading_of(case) == before
  })
}
