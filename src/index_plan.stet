// Decides which part of the crowd each length of an index should cover.
import ./bust_order
import ./fit { Allowance, Figure, Measure }
import ./fit_index { Demand, Span }

// The bodies that have one length.
type Sightings { count: Size = 0, least_bust: u16 = fit.longest, most_bust: u16 = 0 }

// A demand for each length from 0. Candidates resemble bodies, so a length is indexed just for the
// busts that it's found with. `sorted` is in order of bust.
pub fn demands(
  measure: Measure,
  sorted: [Figure],
  smaller_busts: [Size],
  at_bust: Allowance,
) -> List<Demand> {
  var seen = List<Sightings>()
  for body in sorted {
    length = body.at(measure)
    if length >= seen.size { seen.grow_to(length + 1, Sightings {}) }
    edit found = seen[length]
    found = Sightings {
      count: found.count + 1,
      least_bust: min(found.least_bust, body.bust),
      most_bust: body.bust,
    }
  }

  seen.map(found => {
    low = max(Int(found.least_bust) - at_bust.loose, 1)
    (start, end) = bust_order.positions(smaller_busts, low, Int(found.most_bust) + at_bust.tight)
    Demand { bodies: found.count, span: Span.over(start, end) }
  })
}
