import ./inventions { Invention }
import ./registry { Disclosure, Registry }
import ./workshops { Workshop }

// Has a workshop find an invention at once, and disclose it in that year if a way is given.
pub fn discover(
  edit registry: Registry,
  workshop: Workshop,
  invention: Invention,
  year: Int,
  way: Disclosure? = none,
) {
  expect registry.begin(workshop, invention, year - registry.web.plan(invention).years)
  registry.finish(invention, year)
  if way is some(chosen) { expect registry.disclose(workshop, invention, chosen, year) }
}
