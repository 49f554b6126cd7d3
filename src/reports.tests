import ./rubrics { Band, FollowUp }
import ./samples

fn report(timeline: Str) -> Report {
  rule = samples.rule("fee", :after(FollowUp { steps: ["terms"], within: 5 }))
  rules: List<rubrics.Rule> = [rubrics.Rule { ..rule, title: "Read the terms" }]
  Report(
    Rubric("Fees", ["fee", "terms"], rules, [Band { name: "Any", from: 0 }]),
    samples.call(timeline),
  )
}

test "the text has each agent's score, band and moments" {
  expect report("1 fee, 9 >Bo, 10 fee, 11 terms, 20 >Cy").to_text() == """
    Call sample, scored against Fees

    Ann: 0%, Any (0 of 10 points)
      Lost 10 on fee: Read the terms
         0:01  fee needed terms by 0:06
         0:11  terms (Bo) came too late

    Bo: 100%, Any (10 of 10 points)
      Met: fee

    Cy: Not scored (no points were possible)

    """
}

test "each time that a rule was broken is shown, and no time that it was met" {
  expect report("1 fee, 20 fee, 21 terms, 40 fee").to_text() == """
    Call sample, scored against Fees

    Ann: 0%, Any (0 of 10 points)
      Lost 10 on fee: Read the terms
         0:01  fee needed terms by 0:06
         0:21  terms came too late
         0:40  fee needed terms by 0:45
         0:21  terms came too early

    """
}

test "a broken rule that's worth no points is a loss, and keeps its mark" {
  pin = Rule { ..samples.rule("pin", :forbidden, 0), title: "No PINs", is_automatic_failure: true }
  slang = Rule { ..samples.rule("slang", :forbidden, 0), title: "No slang" }
  rubric = Rubric("Zero", ["pin", "slang"], [pin, slang], [Band { name: "Any", from: 0 }])
  expect Report(rubric, samples.call("5 pin, 9 >Bo, 12 slang")).to_text() == """
    Call sample, scored against Zero

    Ann: 0%, Automatic failure (0 of 0 points)
      Lost 0 on pin, an automatic failure: No PINs
         0:05  pin is never allowed

    Bo: Not scored (no points were possible)
      Lost 0 on slang: No slang
         0:12  slang is never allowed

    """
}

test "the JSON has them too, and null for no score" {
  expected = """
    \{"call": "sample", "rubric": "Fees", "agents": [
      \{"agent": "Ann", "score": 0, "band": "Any", "automatic_failure": false,
       "earned": 0, "possible": 10, "met": [], "lost": [
        \{"rule": "fee", "title": "Read the terms", "points": 10, "automatic_failure": false,
         "moments": [\{"at": "0:01", "agent": "Ann", "tag": "fee", "note": "needed terms by 0:06"}]}]},
      \{"agent": "Bo", "score": null, "band": "Not scored", "automatic_failure": false,
       "earned": 0, "possible": 0, "met": [], "lost": []}]}
    """
  expect json.normalize(report("1 fee, 9 >Bo").to_json()) == json.normalize(expected)
}

test "a name can't add a line to the text" {
  expect report("9 >Bo\nAnn").to_text().lines().last()
    == "Bo\u{fffd}Ann: Not scored (no points were possible)"
}

test "points of any size are written as plain digits" (one: Points, other: Points) {
  earned = min(one, other)
  possible = max(one, other)
  rules: List<Rule> = [
    samples.rule("fee", :after(FollowUp { steps: ["terms"] }), earned),
    Rule { ..samples.rule("pin", :forbidden, possible - earned), is_automatic_failure: true },
  ]

  rubric = Rubric("", ["fee", "terms", "pin"], rules, [Band { name: "Any", from: 0 }])
  text = Report(rubric, samples.call("1 fee, 2 terms, 3 pin")).to_text()
  expect text.contains("({earned} of {possible} point")
  expect text.contains("Lost {possible - earned} on pin")
}

type Repeats = Int where 1 <= it <= 2_000

test "a moment is printed whatever its tag, and however many there are" (
  tag: Text,
  count: Repeats,
) {
  var shown = report("1 fee")
  moment = Entry { at: "0:01", agent: "Bo", tag, note: "came too late" }
  shown.agents[0].lost[0].moments = List.filled(count, moment)
  line = "     0:01  {printf.replace_control_chars(tag)} (Bo) came too late\n"
  expect shown.to_text().ends_with("Read the terms\n{line.repeat(count)}")
}
