// Decides which correction to recommend.

part of report

// Returns the position of the correction to recommend, and the method that's passed over for it.
fn choice_after_preference(
  original: Outcome,
  corrections: [Outcome],
  options: Options,
) -> (Size?, Method?) {
  usual_at = usual_choice(original, corrections) else return (none, none)
  usual = corrections[usual_at]
  for at, outcome in corrections {
    if at == usual_at or outcome.method != options.preferred_method { continue }

    // No margin excuses a method that doesn't help.
    if helps(outcome, original) and usual.matches_found - outcome.matches_found <= options.margin {
      return (at, usual.method)
    }
  }

  (usual_at, none)
}

// Returns the position of the usual choice: of the corrections that help, the one that finds the
// most matches. A tie goes to the smaller surplus, and then to the earlier one.
fn usual_choice(original: Outcome, corrections: [Outcome]) -> Size? {
  claim if result is some(at) {
    at < corrections.size and helps(corrections[at], original)
  } else {
    every outcome in corrections { not helps(outcome, original) }
  }

  claim if result is some(chosen) {
    every at, other in corrections {
      if at != chosen and helps(other, original) {
        wins_over(corrections[chosen], other, chosen < at)
      }
    }
  }

  List
    .filled_by(corrections.size, at => Size(at))
    .filter(at => helps(corrections[at], original))
    .min_by(at => (-corrections[at].matches_found, corrections[at].imbalance.surplus))
}

fn helps(corrected: Outcome, original: Outcome) -> Bool {
  corrected.imbalance.surplus < original.imbalance.surplus
    and corrected.matches_found >= original.matches_found
}
