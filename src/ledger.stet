// Splits each ingredient's counted use into what's recorded, what's explained and what remains.
import ./findings { Finding }
import ./usage { Use }

// `explained` has an amount for each finding. All are in grams.
pub type Account {
  pub readonly counted: Int,
  pub readonly recorded: Int,
  pub readonly explained: List<Int>,
  pub readonly remainder: Int,
}
  claim @recorded + @explained.sum() + @remainder == @counted

// Returns an account for each ingredient.
pub fn accounts(uses: [Use], findings: [Finding]) -> List<Account> {
  claim result.size == uses.size
  claim every at, account in result {
    account.counted == uses[at].counted
      and account.recorded == uses[at].recorded
      and account.explained == findings.map(finding => Int(finding.grams[at]))
  }

  require every finding in findings { finding.grams.size == uses.size }

  var all = List<Account>()
  for at, use in uses {
    explained = findings.map(finding => Int(finding.grams[at]))
    remainder = use.gap() - explained.sum()
    all.push(Account { counted: use.counted, recorded: use.recorded, explained, remainder })
  }

  all
}

// Whether two explanations have as many findings, and leave the same remainder in every ingredient.
pub fn are_tied(uses: [Use], a: [Finding], b: [Finding]) -> Bool {
  claim result
    == (a.size == b.size and every at, use in uses {
      use.gap() - a.sum(finding => finding.grams[at])
        == use.gap() - b.sum(finding => finding.grams[at])
    })

  a.size == b.size
    and accounts(uses, a).map(account => account.remainder)
      == accounts(uses, b).map(account => account.remainder)
}

test "the remainder is below zero where a finding explains too much" {
  uses = [
    Use { counted: 1490, recorded: 1000, in_flavors: 1000 },
    Use { counted: 70, recorded: 50, in_flavors: 50 },
  ]
  finding = Finding { cause: :unwritten(0), batches: 100, grams: [500, 0] }
  expect accounts(uses, [finding]).map(account => account.remainder) == [-10, 20]
}
