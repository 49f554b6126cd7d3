// How an agent's name or a call's id is typed.
import server/scenarios
import ../main { failure, printed, run_on }
import ./retail { greeting, pin, rubric }
import ./timelines { call_json, good_call }

test "two encodings of a name are one person, who keeps their automatic failure" with scenarios {
  month = [
    call_json("C-1", "3:00", [`0:00 >Jos\u00e9, 0:02 greeting`]),
    call_json("C-2", "3:00", [`0:00 >Jose\u0301, 0:02 greeting, 0:20 pin_requested`]),
  ]

  expected = """
    2 calls, scored against Retail

    Jos\u{e9}: 50%, Automatic failure (5 of 10 points, 2 scored calls)
      Met: greeting
      Lost 0 on pin, an automatic failure, in 1 call: Never ask for a PIN
        Call C-2
           0:20  pin_requested is never allowed
      Forfeited 5 in call C-2, for an automatic failure

    Team
      Lost 0 on pin, an automatic failure, in 1 scorecard: Never ask for a PIN

    """
  expect run_on(rubric([greeting, pin]), month, "--summary") == printed(expected)
}

test "a space after a name doesn't make a second person" with scenarios {
  month = [good_call("C-1"), call_json("C-2", "3:00", ["0:00 >Ann , 0:20 pin_requested"])]
  message = "2: the name of the agent who takes the call at 0:00 ends with a blank character"
  expect run_on(rubric([greeting, pin]), month, "--summary") == failure(1, [message])
}

test "a space after an id doesn't make a call count twice" with scenarios {
  month = [good_call("C-1"), good_call("C-1 ")]
  expect run_on(rubric([greeting, pin]), month, "--summary")
    == failure(1, ["2: the call's id ends with a blank character"])
}
