// When a finding may be proposed: the count has to support it and not refute it, and there have to
// be batches for it to correct.
part of findings

// Returns the main ingredients that only one of two flavors has, or all of them if there's none.
// One that they share, such as sugar, is easily hidden by some other mistake in the same week.
fn telling_apart(a: Profile, b: Profile) -> List<Size> {
  main = a.main + b.main
  unshared = main.filter(at => a.milligrams[at] == 0 or b.milligrams[at] == 0)
  if unshared.is_empty() { main } else { unshared }
}

// Returns the ingredients whose gaps would give this cause away.
fn Evidence.telltales(self, cause: Cause) -> List<Size> {
  match cause {
    :unwritten(flavor) | :never_made(flavor) => @flavors[flavor].main
    :lost_base(base) => @bases[base].main
    :wrong_flavor(written, made) => telling_apart(@flavors[written], @flavors[made])
    :substitution(swap) => [swap.left_out, swap.stand_in]
  }
}

// Whether a gap goes the way of a change, and is at least half of it.
fn shows(gap: Int, grams: Int) -> Bool {
  (grams > 0 and 2 * gap >= grams) or (grams < 0 and 2 * gap <= grams)
}

// Whether an ingredient's gap is beyond its allowance, both in the count and in `remainder`.
fn Evidence.is_out(self, ingredient: Size, remainder: [Int]) -> Bool {
  @standing(ingredient) is not :ordinary
    and standing_of(remainder[ingredient], @allowances[ingredient]) is not :ordinary
}

// Whether any ingredient is out in a way that this much of the cause plainly accounts for. In a
// busy week, or between two similar flavors, only a light flavoring may be.
fn Evidence.is_called_for(self, cause: Cause, batches: Batches, remainder: [Int]) -> Bool {
  claim if result { @needs_explaining() }

  for at, use in @uses {
    if not @is_out(at, remainder) { continue }
    grams = @grams_for(cause, batches, at) else return false
    is_plain = grams.abs() > @allowances[at] and use.gap().sign() == grams.sign()
    if is_plain and shows(remainder[at], grams) { return true }
  }

  false
}

// Whether every telltale shows this much of the cause in `remainder`, which is what the
// explanation's other findings leave, and its gap in the count itself goes the same way. One
// ingredient has to be beyond its allowance too, or both telltales for a substitution.
pub fn Evidence.supports(self, cause: Cause, batches: Batches, remainder: [Int]) -> Bool {
  claim if result { @is_fair(cause) }
  claim if result and @is_possible(cause) { @is_borne_out(cause) }

  var is_needed = false
  telltales = @telltales(cause)
  for done, at in telltales {
    invariant if @is_possible(cause) and cause is :substitution(swap) {
      (done < 1 or (@is_over(swap.left_out) and @is_beyond_allowance(swap.left_out)))
        and (done < 2 or (@is_short(swap.stand_in) and @is_beyond_allowance(swap.stand_in)))
    }

    grams = @grams_for(cause, batches, at) else return false

    // Two flavors may take nearly the same milk, and the count can't show so small a difference.
    if cause is :wrong_flavor(_, _) and grams.abs() <= @allowances[at] { continue }

    gap = @uses[at].gap()
    if gap.sign() != grams.sign() or not shows(remainder[at], grams) { return false }
    if @is_out(at, remainder) {
      is_needed = true
    } else if cause is :substitution(_) {
      return false
    }
  }

  prove if cause is :unwritten(flavor) {
    every at in @flavors[flavor].main { @is_short(at) }
  }

  prove if cause is :lost_base(base) {
    every at in @bases[base].main { @is_short(at) }
  }

  prove if cause is :never_made(flavor) {
    every at in @flavors[flavor].main { @is_over(at) }
  }

  is_needed or @is_called_for(cause, batches, remainder)
}

// Whether a flavor names this ingredient itself, or names a syrup that has it, or gets it from a
// base and no other flavor does.
fn Evidence.is_own(self, flavor: Size, ingredient: Size) -> Bool {
  @flavors[flavor].named.has(ingredient)
    or @flavors[flavor].syrups.any(syrup => @bases[syrup].milligrams[ingredient] > 0)
    or every at, other in @flavors { (other.milligrams[ingredient] > 0) == (at == flavor) }
}

// Whether this ingredient would tell the cause's flavor from others, be it a main one or not.
fn Evidence.is_flavoring(self, cause: Cause, ingredient: Size) -> Bool {
  match cause {
    :unwritten(flavor) | :never_made(flavor) => @is_own(flavor, ingredient)
    :wrong_flavor(written, made) => {
      (@is_own(written, ingredient) and @flavors[made].milligrams[ingredient] == 0)
        or (@is_own(made, ingredient) and @flavors[written].milligrams[ingredient] == 0)
    }
    :lost_base(_) | :substitution(_) => false
  }
}

// Whether a flavoring plainly didn't move as this finding says. `remainder` is what the
// explanation's other findings leave. A pinch that the count can't show refutes nothing.
pub fn Evidence.refutes(self, finding: Finding, remainder: [Int]) -> Bool {
  any at, grams in finding.grams {
    is_plain = min(grams.abs(), (remainder[at] - grams).abs()) > @allowances[at]
    is_plain and not shows(remainder[at], grams) and @is_flavoring(finding.cause, at)
  }
}

// Whether the cause has this many batches to correct, which `earlier` haven't corrected already.
fn Evidence.has_room(self, cause: Cause, batches: Batches, earlier: [Finding]) -> Bool {
  claim if result and @is_within_book(earlier) {
    every finding: Finding {
      if finding.cause == cause and finding.batches == batches {
        @is_within_book(earlier + [finding])
      }
    }
  }

  if not cause.is_correction() { return true }
  recipe = cause.recipe()
  taken = earlier.sum(finding => {
    corrects_it = finding.cause.is_correction() and finding.cause.recipe() == recipe
    if corrects_it { Int(finding.batches) } else { 0 }
  })

  taken + batches <= @profile(recipe).recorded_hundredths
}

// Returns the billionths of a batch by which one batch of this cause changes the base that's made.
fn Evidence.base_change(self, cause: Cause, base: Size) -> Int {
  match cause {
    :unwritten(flavor) => @flavors[flavor].base_shares[base]
    :lost_base(lost) => if lost == base { billion } else { @bases[lost].base_shares[base] }
    :wrong_flavor(written, made) => {
      @flavors[made].base_shares[base] - @flavors[written].base_shares[base]
    }
    :never_made(flavor) => -@flavors[flavor].base_shares[base]
    :substitution(_) => 0
  }
}

// Whether the batches of a base that had a substitute would still have been made, if all of these
// findings were true. What they add or take away is rounded up to a hundredth of a batch.
pub fn Evidence.has_base_for(self, findings: [Finding]) -> Bool {
  substitutions = findings.filter(finding => finding.cause is :substitution(_))
  substitutions.all(finding => {
    :base(base) = finding.cause.recipe() else return true
    substituted = substitutions.sum(other => {
      if other.cause.recipe() == :base(base) { Int(other.batches) } else { 0 }
    })

    change = findings.sum(other => i128(@base_change(other.cause, base)) * other.batches)
    substituted
      <= @bases[base].recorded_hundredths + (change.div_round(billion, :ceiling) else never)
  })
}
