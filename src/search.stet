// Tries the causes against all the ingredients together, and ranks those that fit.
//
// It's a beam search: each round adds one more finding to the best explanations of the last round.
import ./findings { Cause, Evidence, Finding }

// A lower cost is better.
pub data Explanation { findings: List<Finding>, cost: F64 }

// With more findings than this, nearly any gap could be made to fit.
const max_findings = 3

// These bound the work when a count is so far out that thousands of causes are possible.
const max_leads = 200
const beam_width = 40

// What a finding has to explain to be worth proposing, in allowances.
const finding_cost = 1.0

// Returns the grams of each ingredient that these findings leave unexplained.
fn remainder(evidence: Evidence, findings: [Finding]) -> List<Int> {
  var left = evidence.uses.map(use => use.gap())
  for finding in findings {
    for at, grams in finding.grams { left[at] -= grams }
  }

  left
}

// Each remainder is measured in its ingredient's allowances, so that a splash of milk doesn't
// outweigh a tub of paste. They aren't squared, or one large loss would excuse any number of small
// misfits.
fn cost_of(evidence: Evidence, findings: [Finding]) -> F64 {
  var cost = F64(findings.size) * finding_cost
  for at, grams in remainder(evidence, findings) {
    cost += F64(grams.abs()) / F64(evidence.allowances[at])
  }

  cost
}

// Returns the causes that fit best when each is tried alone. Every unwritten batch and lost base is
// kept too, since a wrong flavor can hide much of its shortage.
fn leads(evidence: Evidence) -> List<Cause> {
  claim every cause in result { evidence.is_possible(cause) }

  gaps = remainder(evidence, [])
  causes = evidence.causes()
  var costed = causes.filter(cause => cause.is_correction()).filter_map(cause => {
    costs = evidence.propose(cause, [], gaps).map(finding => cost_of(evidence, [finding]))
    (cause, try costs.min_by(cost => cost))
  })

  costed.sort_by(((_, cost)) => cost)
  causes.filter(cause => not cause.is_correction())
    + costed.first_items(max_leads).map(((cause, _)) => cause)
}

// Whether each finding still has gaps of its own to explain, once all the others have had theirs.
fn Explanation.is_lean(self, evidence: Evidence) -> Bool {
  @findings.all(finding => {
    others = @findings.filter(other => other.cause != finding.cause)
    left = remainder(evidence, others)
    @cost < cost_of(evidence, others)
      and evidence.supports(finding.cause, finding.batches, left)
      and not evidence.refutes(finding, left)
  })
}

fn Explanation.has_cause(self, cause: Cause) -> Bool { @findings.any(own => own.cause == cause) }

spec fn keeps_rules(evidence: Evidence, findings: [Finding]) -> Bool {
  evidence.is_within_book(findings) and every finding in findings {
    evidence.is_fair(finding.cause)
      and evidence.is_borne_out(finding.cause)
      and evidence.is_as_described(finding)
  }
}

spec fn is_proposal(evidence: Evidence, explanation: Explanation) -> Bool {
  explanation.findings.size > 0 and keeps_rules(evidence, explanation.findings)
}

// Returns these findings with the amount of a lost base fitted again, to what the others leave.
// Returns none if they leave none of it to find.
fn refit(evidence: Evidence, findings: [Finding], base: Size) -> List<Finding>? {
  proved require keeps_rules(evidence, findings) and evidence.is_possible(:lost_base(base))
  claim if result is some(fitted) { fitted.size > 0 and keeps_rules(evidence, fitted) }

  others = findings.filter(finding => finding.cause != :lost_base(base))
  others + [try evidence.refit_lost_base(base, remainder(evidence, others))]
}

// Returns `earlier` and one more finding. A lost base among them took all the grams that it could,
// so it's fitted again.
fn add_finding(evidence: Evidence, earlier: [Finding], finding: Finding) -> List<Finding>? {
  proved require keeps_rules(evidence, earlier + [finding])
  claim if result is some(added) { added.size > 0 and keeps_rules(evidence, added) }

  var findings = earlier + [finding]
  for other in earlier {
    if other.cause is :lost_base(base) { findings = try refit(evidence, findings, base) }
  }

  findings
}

// Returns the explanations that add one finding to `start`.
fn extend(evidence: Evidence, start: Explanation, causes: [Cause]) -> List<Explanation> {
  proved require keeps_rules(evidence, start.findings)
  proved require every cause in causes { evidence.is_possible(cause) }
  claim every explanation in result { is_proposal(evidence, explanation) }

  // A finding of any other kind may take grams from a lost base, which is then fitted again.
  firm = start.findings.filter(finding => finding.cause is not :lost_base(_))
  left_by_firm = remainder(evidence, firm)
  left_by_all = remainder(evidence, start.findings)
  var longer = List<Explanation>()
  for cause in causes {
    if start.has_cause(cause) { continue }
    left = if cause is :lost_base(_) { left_by_all } else { left_by_firm }
    for finding in evidence.propose(cause, start.findings, left) {
      findings = add_finding(evidence, start.findings, finding) else continue
      longer.push(Explanation { cost: cost_of(evidence, findings), findings })
    }
  }

  longer
}

// Returns the best of a round's candidates, which the next round starts from.
fn shortlist(evidence: Evidence, take candidates: List<Explanation>) -> List<Explanation> {
  proved require every each in candidates { is_proposal(evidence, each) }
  claim every each in result { is_proposal(evidence, each) }

  candidates.sort_by(explanation => explanation.cost)
  var best = List<Explanation>()
  for candidate in candidates {
    if best.size == beam_width { break }
    is_reordering = best.any(kept => candidate.findings.all(finding => kept.findings.has(finding)))
    if is_reordering or not evidence.has_base_for(candidate.findings) { continue }
    if candidate.is_lean(evidence) { best.push(candidate) }
  }

  best
}

// Whether one only adds causes to the other, or has the same causes in other amounts.
fn are_variants(a: Explanation, b: Explanation) -> Bool {
  a.findings.all(finding => b.has_cause(finding.cause))
    or b.findings.all(finding => a.has_cause(finding.cause))
}

// Returns all the explanations that it finds, the best first.
pub fn explain(evidence: Evidence) -> List<Explanation> {
  // An unrecorded batch is proposed only if all of its main ingredients are short.
  claim every explanation in result {
    every finding in explanation.findings { evidence.is_fair(finding.cause) }
  }

  // A batch that was never made, or a substitution, has to show in the count too.
  claim every explanation in result {
    every finding in explanation.findings { evidence.is_borne_out(finding.cause) }
  }

  // Each finding's grams are those of the mistake that it names.
  claim every explanation in result {
    every finding in explanation.findings { evidence.is_as_described(finding) }
  }

  // An explanation never corrects more batches than there were.
  claim every explanation in result { evidence.is_within_book(explanation.findings) }

  // Nothing is proposed if every gap is within its allowance.
  claim if not evidence.needs_explaining() { result.is_empty() }

  causes = leads(evidence)
  var found = List<Explanation>()
  var latest: List<Explanation> = [Explanation { findings: [], cost: cost_of(evidence, []) }]
  for _ in 0..max_findings {
    // Only the best from each start can be among the best of all, so the rest needn't be held.
    longer = latest.flat_map(start => shortlist(evidence, extend(evidence, start, causes)))
    latest = shortlist(evidence, longer)
    found.extend(latest)
  }

  found.sort_by(explanation => explanation.cost)
  var best = List<Explanation>()
  for candidate in found {
    if not best.any(better => are_variants(better, candidate)) { best.push(candidate) }
  }

  best
}
