// Scores tagged customer calls against a rubric. This is all that other projects can import.
pub module

import json
import ./src/calls
import ./src/clock
import ./src/input
import ./src/months
import ./src/obligations
import ./src/reports
import ./src/rubrics
import ./src/scoring
import ./src/sequences
import ./src/spellings
import ./src/summaries

// Returns a scorecard for each person, in the order in which they first held the call. A queue has
// none.
pub fn review(rubric: Rubric, call: Call) -> List<Scorecard> fails UnknownTag {
  claim same as scoring.review

  scoring.review(rubric, call)
}

// Reads a rubric from JSON.
pub fn read_rubric(source: [u8]) -> Rubric fails json.Error | RubricProblem {
  claim same as input.read_rubric

  input.read_rubric(source)
}

// Reads a call from JSON.
pub fn read_call(source: [u8]) -> Call fails json.Error | CallProblem {
  claim same as input.read_call

  input.read_call(source)
}

// Calls
pub type Call = calls.Call
pub type Leg = calls.Leg
pub type Tag = calls.Tag
pub type Seconds = clock.Seconds
pub type CallProblem = calls.Problem
pub type Edge = spellings.Edge

// Rubrics
pub type Rubric = rubrics.Rubric
pub type Rule = rubrics.Rule
pub type Trigger = rubrics.Trigger
pub type Demand = rubrics.Demand
pub type Prerequisite = rubrics.Prerequisite
pub type Carryover = rubrics.Carryover
pub type FollowUp = rubrics.FollowUp
pub type Handover = rubrics.Handover
pub type Band = rubrics.Band
pub type Points = rubrics.Points
pub type Percent = rubrics.Percent
pub type RubricProblem = rubrics.Problem
pub type RuleProblem = rubrics.RuleProblem

// Scorecards
pub type Scorecard = scoring.Scorecard
pub type Grade = scoring.Grade
pub type Line = scoring.Line
pub type Obligation = obligations.Obligation
pub type Occasion = obligations.Occasion
pub type Outcome = obligations.Outcome
pub type Gap = sequences.Gap
pub type Opening = sequences.Opening
pub type Cause = sequences.Cause
pub type UnknownTag = scoring.UnknownTag

// Reports
pub type Report = reports.Report
pub type AgentReport = reports.AgentReport
pub type Loss = reports.Loss
pub type Entry = reports.Entry

// Summaries
pub type Summary = summaries.Summary
pub type AgentSummary = summaries.AgentSummary
pub type AgentLoss = summaries.AgentLoss
pub type RuleTotal = summaries.RuleTotal
pub type CallMoments = summaries.CallMoments
pub type Forfeit = summaries.Forfeit
pub type MinCalls = summaries.MinCalls
pub type SummaryProblem = months.Problem
