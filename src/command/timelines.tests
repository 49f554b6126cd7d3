// A short way to write a call's file in the command's tests.

// Returns the JSON of a call. Each line of the timeline has entries with commas between them. In
// "0:00 ~Menu, 0:40 >Ann, 0:43 greeting", a queue passes the call to Ann, who greets the customer.
// Everything goes into the JSON as it's written, so a name can have an escape such as \u00e9.
pub fn call_json(id: Str, length: Str, timeline: [Text]) -> Text {
  var agents = List<Text>(), tags = List<Text>()
  for entry in timeline.join(", ").split_text(", ") {
    (at, some(what)) = entry.cut(' ') else panic("an entry has a time and a name")
    if what.strip_prefix(">") is some(name) {
      agents.push("\{\"from\": \"{at}\", \"name\": \"{name}\"}")
    } else if what.strip_prefix("~") is some(name) {
      agents.push("\{\"from\": \"{at}\", \"name\": \"{name}\", \"queue\": true}")
    } else {
      tags.push("\{\"at\": \"{at}\", \"tag\": \"{what}\"}")
    }
  }

  """
    \{"id": "{id}", "length": "{length}",
     "agents": [{agents.join(", ")}],
     "tags": [{tags.join(", ")}]}
    """
}

// Ann greets the customer, and checks who they are before she discloses, all in time.
pub fn good_call(id: Str) -> Text {
  call_json(id, "1:00", [
    "0:00 >Ann, 0:03 greeting, 0:10 identity_verified, 0:30 balance_disclosed",
  ])
}
