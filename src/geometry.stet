// Points, vectors, and the lengths along a chain of points.
import vectors { Vec3, vec3 }

pub type Vector = Vec3<F64>

// A vector as the files write it, [x, y, z].
pub type Point = [F64; 3]

pub fn vector_of(point: Point) -> Vector { vec3(point[0], point[1], point[2]) }

pub fn point_of(vector: Vector) -> Point { [vector.x, vector.y, vector.z] }

// The claims measure with these two, which share no code with the program.
pub spec fn distance(a: Point, b: Point) -> F64 {
  (x, y, z) = (a[0] - b[0], a[1] - b[1], a[2] - b[2])
  (x * x + y * y + z * z).sqrt()
}

pub spec fn chain_length(points: [Point]) -> F64 {
  if points.size < 2 { return 0.0 }
  tip = points.size - 1
  chain_length(points[..tip]) + distance(points[tip], points[tip - 1])
}

// Returns each segment of a chain, as the vector from one point to the next.
pub fn segments_of(points: [Point]) -> List<Vector> {
  claim result.size == max(points.size - 1, 0)
  claim every i, segment in result {
    identical(segment.length(), distance(points[i + 1], points[i]))
  }

  var segments = List<Vector>()
  for i in 1..points.size {
    segments.push(vector_of(points[i]) - vector_of(points[i - 1]))
  }

  segments
}

pub fn length_of(points: [Point]) -> F64 {
  claim identical(result, chain_length(points))

  var length = 0.0
  for i, segment in segments_of(points) {
    invariant identical(length, chain_length(points[..min(i + 1, points.size)]))

    length += segment.length()
  }

  length
}
