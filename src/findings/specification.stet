// What the claims say of a finding. None of this runs, and it's written apart from the code that it
// judges, so that one slip can't change both.
part of findings

// Whether a cause could have happened. Only a flavor is written down wrongly, and a substitution
// replaces all of one of the recipe's own ingredients with a different one.
pub spec fn Evidence.is_possible(self, cause: Cause) -> Bool {
  match cause {
    :unwritten(flavor) => flavor < @flavors.size
    :lost_base(base) => base < @bases.size
    :wrong_flavor(written, made) => max(written, made) < @flavors.size and written != made
    :never_made(flavor) => flavor < @flavors.size
    :substitution(swap) => {
      @find_profile(swap.recipe) is some(profile)
        and profile.named.get(swap.left_out) == swap.grams
        and swap.stand_in < @uses.size
        and swap.stand_in != swap.left_out
    }
  }
}

spec fn Evidence.find_profile(self, recipe: RecipeId) -> Profile? {
  match recipe {
    :flavor(flavor) => @flavors.get(flavor)
    :base(base) => @bases.get(base)
  }
}

// The milligrams of an ingredient in one batch of a recipe.
spec fn Evidence.in_batch(self, recipe: RecipeId, ingredient: Int) -> Int {
  profile = @find_profile(recipe) else return 0
  profile.milligrams.get(ingredient) else 0
}

// The milligrams of an ingredient that one batch really took, if this cause is what happened.
spec fn Evidence.really_took(self, cause: Cause, ingredient: Int) -> Int {
  match cause {
    :unwritten(made) | :wrong_flavor(_, made) => @in_batch(:flavor(made), ingredient)
    :lost_base(base) => @in_batch(:base(base), ingredient)
    :never_made(_) => 0
    :substitution(swap) => {
      added = if ingredient == swap.stand_in { swap.grams } else { 0 }
      left_out = if ingredient == swap.left_out { swap.grams } else { 0 }
      @in_batch(swap.recipe, ingredient) + (added - left_out) * 1000
    }
  }
}

// The milligrams of it that recorded use has for the same batch.
spec fn Evidence.was_charged(self, cause: Cause, ingredient: Int) -> Int {
  match cause {
    :unwritten(_) | :lost_base(_) => 0
    :wrong_flavor(written, _) | :never_made(written) => @in_batch(:flavor(written), ingredient)
    :substitution(swap) => @in_batch(swap.recipe, ingredient)
  }
}

// Whether `grams` is what these batches really took less what they were charged, to the nearest.
spec fn Evidence.comes_to(
  self,
  cause: Cause,
  hundredths: Int,
  ingredient: Int,
  grams: Int,
) -> Bool {
  milligrams = @really_took(cause, ingredient) - @was_charged(cause, ingredient)
  -100_000 <= 2 * (grams * 100_000 - milligrams * hundredths) <= 100_000
}

// Whether a finding's column is what its sentence describes, for every ingredient.
pub spec fn Evidence.is_as_described(self, finding: Finding) -> Bool {
  @is_possible(finding.cause)
    and finding.grams.size == @uses.size
    and every at, grams in finding.grams { @comes_to(finding.cause, finding.batches, at, grams) }
}

pub spec fn Evidence.is_short(self, ingredient: Int) -> Bool {
  @uses.get(ingredient) is some(use) and use.counted > use.recorded
}

spec fn Evidence.is_over(self, ingredient: Int) -> Bool {
  @uses.get(ingredient) is some(use) and use.counted < use.recorded
}

spec fn Evidence.is_beyond_allowance(self, ingredient: Int) -> Bool {
  @uses.get(ingredient) is some(use)
    and @allowances.get(ingredient) is some(allowance)
    and (use.counted - use.recorded).abs() > allowance
}

// Whether some ingredient's gap is beyond its allowance.
pub spec fn Evidence.needs_explaining(self) -> Bool {
  any at, use in @uses {
    @allowances.get(at) is some(allowance) and (use.counted - use.recorded).abs() > allowance
  }
}

spec fn Evidence.has_main_ingredients_short(self, recipe: RecipeId) -> Bool {
  @find_profile(recipe) is some(profile) and every at in 0..profile.milligrams.size {
    if profile.is_main(at) { @is_short(at) }
  }
}

// Whether there's a gap to explain, and an unwritten batch or lost base has all of its main
// ingredients short.
pub spec fn Evidence.is_fair(self, cause: Cause) -> Bool {
  @needs_explaining() and match cause {
    :unwritten(flavor) => @has_main_ingredients_short(:flavor(flavor))
    :lost_base(base) => @has_main_ingredients_short(:base(base))
    :wrong_flavor(_, _) | :never_made(_) | :substitution(_) => true
  }
}

// Whether the count bears out a cause that doubts a written batch or a recipe.
pub spec fn Evidence.is_borne_out(self, cause: Cause) -> Bool {
  match cause {
    :never_made(flavor) => {
      @flavors.get(flavor) is some(profile) and every at in 0..profile.milligrams.size {
        if profile.is_main(at) { @is_over(at) }
      }
    }
    :substitution(swap) => {
      @is_over(swap.left_out)
        and @is_short(swap.stand_in)
        and @is_beyond_allowance(swap.left_out)
        and @is_beyond_allowance(swap.stand_in)
    }
    :unwritten(_) | :lost_base(_) | :wrong_flavor(_, _) => true
  }
}

// The hundredths of a recipe's recorded batches that these findings say were wrong.
pub spec fn corrected(findings: [Finding], recipe: RecipeId) -> Int {
  findings.sum(finding => {
    is_of_recipe = match finding.cause {
      :unwritten(_) | :lost_base(_) => false
      :wrong_flavor(written, _) | :never_made(written) => recipe == :flavor(written)
      :substitution(swap) => recipe == swap.recipe
    }

    if is_of_recipe { finding.batches } else { 0 }
  })
}

pub spec fn Evidence.is_within_book(self, findings: [Finding]) -> Bool {
  flavors_fit = every at, flavor in @flavors {
    corrected(findings, :flavor(at)) <= flavor.recorded_hundredths
  }

  bases_fit = every at, base in @bases {
    corrected(findings, :base(at)) <= base.recorded_hundredths
  }

  flavors_fit and bases_fit
}
