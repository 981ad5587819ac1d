// The Nelder-Mead search, for scores whose derivatives mislead: those with kinks, walls or noise.
import ./region { Search, Trial, have_values }
import ./vectors { Vector, combined, have_size, moved, toward }

// A simplex that hasn't converged after this many moves for each vertex has probably gone flat, and
// a fresh one does better.
const moves_per_vertex = 100

// Searches from a simplex that has this corner, and these edges from it. It stops when all the
// vertices' scores are within `negligible` of each other.
internal fn crawl<E>(
  edit search: Search,
  corner: Trial,
  edges: [Vector],
  negligible: F64,
  objective: fn([F64]) -> F64 fails E,
) {
  proved require corner.values.size == search.size() and have_size(edges, search.size())

  if edges.is_empty() { return }
  var vertices: List<Trial> = [corner]
  for done, edge in edges {
    invariant vertices.size == done + 1 and have_values(vertices, search.size())

    (forward, back) = search.region.room(corner.values, edge)
    ahead = visit(edit search, moved(corner.values, edge, min(forward, 1.0)), objective)
    if forward >= min(back, 1.0) and ahead.score.is_finite() {
      vertices.push(ahead)
    } else {
      vertices.push(visit(edit search, moved(corner.values, edge, -min(back, 1.0)), objective))
    }
  }

  for _ in 0..moves_per_vertex * vertices.size {
    invariant vertices.size == edges.size + 1 and have_values(vertices, search.size())

    vertices.sort_by(vertex => -vertex.score)
    if vertices[0].score - vertices[edges.size].score <= negligible { return }
    if improve_worst(edit search, vertices, objective) is some(better) {
      vertices[edges.size] = better
    } else {
      best = copy vertices[0].values
      for k in 1..vertices.size {
        vertices[k] = visit(edit search, toward(best, vertices[k].values, 0.5), objective)
      }
    }
  }
}

// Looks for a vertex to replace the last one, on the line from it through the middle of the others.
fn improve_worst<E>(
  edit search: Search,
  vertices: [Trial],
  objective: fn([F64]) -> F64 fails E,
) -> Trial? {
  proved require have_values(vertices, search.size())
  claim if succeeds and result is some(vertex) { vertex.values.size == search.size() }
  require vertices.size >= 2

  count = vertices.size - 1
  worst = vertices[count]
  others = vertices[..count].map(vertex => vertex.values)
  middle = combined(others, List.filled(count, 1.0 / F64(count)), worst.values.size)
  reflected = visit(edit search, toward(middle, worst.values, -1.0), objective)
  if reflected.score > vertices[0].score {
    expanded = visit(edit search, toward(middle, worst.values, -2.0), objective)
    return if expanded.score > reflected.score { expanded } else { reflected }
  }

  if reflected.score > vertices[count - 1].score { return reflected }
  fraction = if reflected.score > worst.score { -0.5 } else { 0.5 }
  contracted = visit(edit search, toward(middle, worst.values, fraction), objective)
  if contracted.score > max(reflected.score, worst.score) { contracted } else { none }
}

// A vertex may lie outside the bounds, with the score of the nearest point inside. Moving it there
// would flatten the simplex against the bound.
fn visit<E>(
  edit search: Search,
  take values: Vector,
  objective: fn([F64]) -> F64 fails E,
) -> Trial {
  proved require values.size == search.size()
  claim if succeeds { result.values.size == search.size() }

  score = search.try_at(values, objective)
  Trial { values, score }
}
