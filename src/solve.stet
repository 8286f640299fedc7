// Gives exactly what the plain search in ./search gives, by a quicker way where the numbers allow.
import ./engine { Engine }
import ./family { Family }
import ./plan { Plan }
import ./samples { Samples }
import ./scout { Scout }
import ./splitter { Splitter }
import ./search { usual_chunk_size }
import ./sift { Sift, Target }

// Few candidates that reproduce this many rows fail a later one, and sifting checks every row
// anyway.
const rows_scouted = 2048

pub fn survivors(
  plan: Plan,
  samples: Samples,
  chunk_size: Size = usual_chunk_size,
) -> List<Family> {
  require chunk_size > 0

  engine = Engine.new(plan, samples) else return search.survivors(plan, samples, chunk_size)
  splitter = Splitter.new(plan, samples, engine.walk.block)
  scout = Scout {
    plan,
    samples,
    engine,
    splitter,
    row_count: min(samples.row_count(), rows_scouted),
  }

  finalists = scout.finalists([family.every_candidate(plan.formula)], 1, 0)
  likely = (finalists.first() else return []).families
  targets = family.merge(plan.formula, likely).map(family => Target { fit: 0, family })
  Sift { plan, samples, engine, chunk_size, fit_count: 1 }.run(targets, 0).flatten()
}
