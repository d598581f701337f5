import ./samples
import ./simulation { Faults }

test "every crash and slowdown that's asked for happens" (seed: Int) {
  input = samples.rows("aaab".repeat(5), each("", "aaaaabc"))
  cluster = samples.cluster(3, 20, input)
  faults = Faults { seed, mishaps: schedule(cluster, input, 3, 2, seed) }
  var crashes = 0, slowdowns = 0
  _ = simulation.run(cluster, faults, input, (_, out) => {
    crashes += out.events.count(event => event is :crashed)
    slowdowns += out.events.count(event => event is :slowed)
  })

  expect crashes == 3 and slowdowns == 2
}
