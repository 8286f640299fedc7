// Gives exactly what the plain search in ./search gives, by a quicker way where the numbers allow.
import ./engine { Engine }
import ./family { Family }
import ./plan { Plan }
import ./ranking { Fit }
import ./weigh
import ./samples { Samples }
import ./scout { Scout }
import ./splitter { Splitter }
import ./search { usual_chunk_size }
import ./sift { Sift, Target }

// Few candidates that reproduce this many rows fail a later one, and sifting checks every row
// anyway.
const rows_scouted = 2048

// A mistyped row rules out all of those at once, which is far quicker to see than to sift up to it.
const rows_screened = 8 * rows_scouted

pub fn survivors(
  plan: Plan,
  samples: Samples,
  chunk_size: Size = usual_chunk_size,
) -> List<Family> {
  require chunk_size > 0

  engine = Engine.new(plan, samples) else return search.survivors(plan, samples, chunk_size)
  splitter = Splitter.new(plan, samples, engine.walk.block)
  scout = Scout {
    plan,
    samples,
    engine,
    splitter,
    row_count: min(samples.row_count(), rows_scouted),
  }

  finalists = scout.finalists([family.every_candidate(plan.formula)], 1, 0)
  likely = (finalists.first() else return []).families
  if scout.finds_sure_miss(
    family.hull(plan.formula, likely),
    min(samples.row_count(), rows_screened),
  ) {
    return []
  }

  targets = family.merge(plan.formula, likely).map(family => Target { fit: 0, family })
  Sift { scout, chunk_size, fit_count: 1 }.run(targets, 0).flatten()
}

pub fn closest(
  plan: Plan,
  samples: Samples,
  fit_count: Size,
  chunk_size: Size = usual_chunk_size,
) -> List<Fit> {
  require fit_count > 0, chunk_size > 0

  engine = Engine.new(plan, samples, is_for_closest: true)
    else return search.closest(plan, samples, fit_count, chunk_size)
  splitter = Splitter.new(plan, samples, engine.walk.block)
  scout = Scout { plan, samples, engine, splitter, row_count: samples.row_count() }
  var max_failures = search.first_allowance
  loop {
    finalists = scout.finalists([family.every_candidate(plan.formula)], fit_count, max_failures)
    ranking = weigh.closest(scout, finalists, fit_count)
    if ranking.is_full() or max_failures >= samples.row_count() {
      least_allowance = ranking.max_failures() else max_failures
      sift = Sift { scout, chunk_size, fit_count: ranking.fits.size, least_allowance }
      return regrouped(sift, ranking.fits, max_failures)
    }

    max_failures *= search.allowance_growth
  }
}

fn regrouped(sift: Sift, fits: [Fit], max_failures: Size) -> List<Fit> {
  var targets = List<Target>()
  for index, fit in fits {
    for family in family.merge(sift.scout.plan.formula, fit.families) {
      targets.push(Target { fit: index, family })
    }
  }

  groups = sift.run(targets, max_failures)
  List.filled_by(fits.size, i => Fit { ..fits[i], families: groups[i] })
}
