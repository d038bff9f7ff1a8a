// The signposts beside the road.
import ./layers { Ticks, ticks_per_pace }
import ./song { Sign }

// The signs that the scroll never reaches, with a message for each.
pub data Unreached { messages: List<Text> }

pub fn check_reached(signs: [Sign], end: Ticks) {
  var messages = List<Text>()
  for sign in signs {
    if sign.paces * ticks_per_pace > end {
      messages.push(
        "{sign.label()} is beyond the end: the scroll only reaches pace {end / ticks_per_pace}"
      )
    }
  }

  if not messages.is_empty() { fail Unreached { messages } }
}
