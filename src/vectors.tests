import math
import random

fn random_vectors(seed: Int, size: Size) -> List<Vector> {
  var rng = random.new(seed)
  List.filled_by(size, _ => List.filled_by(size, _ => rng.normal()))
}

// Returns the sum of each vector's outer product with itself.
fn covariance(vectors: [Vector]) -> List<Vector> {
  List.filled_by(vectors.size, i => combined(vectors, vectors.map(v => v[i]), vectors.size))
}

fn are_near(a: [F64], b: [F64]) -> Bool { moved(a, b, -1.0).all(x => x.abs() < 1e-10) }

test "eigenvectors are orthonormal, and the matrix only stretches them" {
  matrix = covariance(random_vectors(each(0..5), each(0, 1, 2, 7)))
  pairs = eigenpairs(matrix, 1e-14)
  for i, pair in pairs {
    expect are_near(combined(matrix, pair.vector, matrix.size), scaled(pair.vector, pair.value))
    for j, other in pairs {
      expect math.dot(pair.vector, other.vector).is_near(if i == j { 1.0 } else { 0.0 }, 1e-12)
    }
  }
}

test "a saddle has an eigenvalue of each sign" {
  expect eigenpairs([[1.0, 2.0], [2.0, 1.0]], 0.0).map(pair => pair.value) == [3.0, -1.0]
}

test "isolating an index leaves it to the first vector, and keeps the covariance" {
  before = random_vectors(each(0..5), 4)
  var after = copy before
  isolate(edit after, 2)
  expect after[1..].all(vector => vector[2] == 0.0)
  for i, row in covariance(after) { expect are_near(row, covariance(before)[i]) }
}
