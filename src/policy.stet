// The lengths of time that whoever runs the service can set.
import settings

pub data Policy { turn_length: Duration, emergency_length: Duration }

pub fn read_policy() -> Policy {
  turn_length = settings.duration("TURN_LENGTH") else 48h
  if not (1s <= turn_length <= 8_760h) {
    fail settings.invalid("TURN_LENGTH", "it has to be from a second to a year")
  }

  emergency_length = settings.duration("EMERGENCY_LENGTH") else 168h
  if emergency_length == 0s {
    fail settings.invalid("EMERGENCY_LENGTH", "it can't be zero")
  }

  Policy { turn_length, emergency_length }
}
