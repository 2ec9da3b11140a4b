// Tries the causes against all the ingredients together, and ranks those that fit.
import ./findings { Evidence, Finding }

// A lower cost is better.
pub data Explanation { findings: List<Finding>, cost: F64 }

// What a finding has to explain to be worth proposing, in allowances.
const finding_cost = 1.0

// Returns the grams of each ingredient that these findings leave unexplained.
fn remainder(evidence: Evidence, findings: [Finding]) -> List<Int> {
  var left = evidence.uses.map(use => use.gap())
  for finding in findings {
    for at, grams in finding.grams { left[at] -= grams }
  }

  left
}

// Each remainder is measured in its ingredient's allowances, so that a splash of milk doesn't
// outweigh a tub of paste. They aren't squared, or one large loss would excuse any number of small
// misfits.
fn cost_of(evidence: Evidence, findings: [Finding]) -> F64 {
  var cost = F64(findings.size) * finding_cost
  for at, grams in remainder(evidence, findings) {
    cost += F64(grams.abs()) / F64(evidence.allowances[at])
  }

  cost
}

// Returns up to `limit` explanations, the best first.
pub fn explain(evidence: Evidence, limit: Int) -> List<Explanation> {
  gaps = remainder(evidence, [])
  unexplained_cost = cost_of(evidence, [])
  var found = List<Explanation>()
  for cause in evidence.causes() {
    sized = evidence.propose(cause, gaps).map(finding => {
      Explanation { findings: [finding], cost: cost_of(evidence, [finding]) }
    })

    if sized.min_by(each => each.cost) is some(best) and best.cost < unexplained_cost {
      found.push(best)
    }
  }

  found.sort_by(explanation => explanation.cost)
  found.truncate(min(limit, found.size))
  found
}
