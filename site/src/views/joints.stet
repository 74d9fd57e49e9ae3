// Where the joints of a limb go, given its two ends.
import ../rules/vector { Vector, xy }

// Lays bones end to end from `root` to `tip`, with the same bend at every joint. They bend
// clockwise if `way` is 1, and the other way if it's -1. Bones that are too short get stretched.
pub fn bend(root: Vector, tip: Vector, bones: [F64], way: F64 = 1.0) -> List<Vector> {
  span = tip - root
  var least = 0.0, most = 2.0
  for _ in 0..12 {
    angle = (least + most) / 2.0
    if chain(bones, angle)[bones.size].length() > span.length() {
      least = angle
    } else {
      most = angle
    }
  }

  points = chain(bones, least * way)
  end = points[bones.size]
  points.map(
    point => root + point.turned(span.angle() - end.angle()) * (span.length() / end.length())
  )
}

fn chain(bones: [F64], angle: F64) -> List<Vector> {
  var points: List<Vector> = [Vector {}]
  for i, bone in bones {
    points.push(points[i] + xy(bone, 0.0).turned(angle * F64(i)))
  }

  points
}

test "a finger ends at its tip, keeps the length of its bones, and arches upward" {
  (root, tip) = (xy(10.0, 0.0), xy(each(60.0, 100.0, 125.0), 20.0))
  joints = bend(root, tip, [50.0, 40.0, 30.0])
  expect joints[0] == root and (joints[3] - tip).length() < 0.01
  expect (joints[2] - joints[1]).length().is_near(40.0, 0.1)
  expect (tip - root).cross(joints[1] - root) < 0.0
}
