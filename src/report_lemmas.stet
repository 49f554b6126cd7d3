// Why a scorecard's lines give what report_meaning asks of a report. None of it runs.
part of reports

proof fn picks_same_rules(lines: [Line], by_line: fn(Line) -> Bool, by_rule: fn(Rule) -> Bool) {
  require every line in lines { by_line(line) == by_rule(line.rule) }
  claim lines.filter(by_line).map(line => line.rule) == lines.map(line => line.rule).filter(by_rule)
}
