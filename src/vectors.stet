// The little linear algebra that fitting needs.

pub type Vector = List<F64>

pub spec fn have_size(vectors: [Vector], size: Int) -> Bool {
  every vector in vectors { vector.size == size }
}

pub fn scaled(a: [F64], factor: F64) -> Vector {
  claim result.size == a.size

  a.map(x => x * factor)
}

// Returns a + factor * b.
pub fn moved(a: [F64], b: [F64], factor: F64) -> Vector {
  require a.size == b.size
  claim result.size == a.size

  List.filled_by(a.size, i => a[i] + factor * b[i])
}

// Returns the point that's this fraction of the way from one to another.
internal fn toward(from: [F64], to: [F64], fraction: F64) -> Vector {
  proved require from.size == to.size
  claim result.size == from.size

  moved(from, moved(to, from, -1.0), fraction)
}

// Returns the sum of weights[k] * vectors[k], where each of the vectors has `size` items.
internal fn combined(vectors: [Vector], weights: [F64], size: Size) -> Vector {
  proved require have_size(vectors, size)
  claim result.size == size
  require vectors.size == weights.size

  var total = List.filled(size, 0.0)
  for k, vector in vectors {
    for i, edit x in total { x += weights[k] * vector[i] }
  }

  total
}

// Returns the root of the sum of the squares of what the vectors have at `index`.
internal fn spread(vectors: [Vector], index: Size) -> F64 {
  proved require every vector in vectors { index < vector.size }

  var total = 0.0
  for vector in vectors { total = total.hypot(vector[index]) }
  total
}

// Rotates the vectors among themselves, so that only the first has anything at `index`.
internal fn isolate(edit vectors: [Vector], index: Size) {
  proved require every vector in vectors { index < vector.size == vectors[0].size }
  claim every k in 0..vectors.size { vectors[k].size == (old vectors)[k].size }

  for k in 1..vectors.size {
    a = vectors[0][index]
    b = vectors[k][index]
    if b == 0.0 { continue }

    length = a.hypot(b)
    vectors.edit_two(
      0,
      k,
      (edit first, edit other) => rotate(edit first, edit other, a / length, b / length),
    )
    vectors[k][index] = 0.0  // Rounding may have left a little.
  }
}

fn rotate(edit a: [F64], edit b: [F64], cosine: F64, sine: F64) {
  require a.size == b.size

  for i in 0..a.size {
    (x, y) = (a[i], b[i])
    a[i] = cosine * x + sine * y
    b[i] = cosine * y - sine * x
  }
}

pub data Eigenpair { value: F64, vector: Vector }

// Jacobi's method converges quadratically, and takes about ten sweeps.
const max_sweeps = 50

// Returns the eigenvalues and unit eigenvectors of a symmetric matrix. An entry off the diagonal
// counts as zero if it's no larger than `noise`.
internal fn eigenpairs(take matrix: List<Vector>, noise: F64) -> List<Eigenpair> {
  proved require have_size(matrix, matrix.size)
  claim result.size == matrix.size and every pair in result { pair.vector.size == matrix.size }

  size = matrix.size
  var rows = take matrix
  var vectors = List.filled_by(size, i => List.filled_by(size, j => if i == j { 1.0 } else { 0.0 }))
  for _ in 0..max_sweeps {
    var is_diagonal = true
    for p in 0..size {
      for q in p + 1..size {
        if not (rows[p][q].abs() > noise) { continue }
        is_diagonal = false
        (cosine, sine) = eliminate(edit rows, p, q)
        vectors.edit_two(p, q, (edit a, edit b) => rotate(edit a, edit b, cosine, sine))
      }
    }

    if is_diagonal { break }
  }

  List.filled_by(size, i => Eigenpair { value: rows[i][i], vector: vectors[i] })
}

// Rotates a symmetric matrix so that its entry at (p, q) is zero, and returns the rotation.
fn eliminate(edit rows: [Vector], p: Size, q: Size) -> (F64, F64) {
  proved require have_size(rows, rows.size) and p < q < rows.size
  claim have_size(rows, rows.size)

  (pp, qq, pq) = (rows[p][p], rows[q][q], rows[p][q])
  cotangent = (pp - qq) / (2.0 * pq)
  tangent = F64.copysign(1.0, cotangent) / (cotangent.abs() + cotangent.hypot(1.0))
  cosine = 1.0 / (tangent * tangent + 1.0).sqrt()
  sine = tangent * cosine

  rows.edit_two(p, q, (edit a, edit b) => rotate(edit a, edit b, cosine, sine))
  (rows[p][p], rows[q][q]) = (pp + tangent * pq, qq - tangent * pq)
  (rows[p][q], rows[q][p]) = (0.0, 0.0)
  for i in 0..rows.size { (rows[i][p], rows[i][q]) = (rows[p][i], rows[q][i]) }
  (cosine, sine)
}
