// Gives exactly what the plain search in ./search gives, by a quicker way where the numbers allow.
import ./engine { Engine }
import ./family { Family }
import ./plan { Plan }
import ./samples { Samples }
import ./search { usual_chunk_size }
import ./sift { Sift, Target }

pub fn survivors(
  plan: Plan,
  samples: Samples,
  chunk_size: Size = usual_chunk_size,
) -> List<Family> {
  require chunk_size > 0

  engine = Engine.new(plan, samples) else return search.survivors(plan, samples, chunk_size)
  targets = [Target { fit: 0, family: family.every_candidate(plan.formula) }]
  Sift { plan, samples, engine, chunk_size, fit_count: 1 }.run(targets, 0).flatten()
}
