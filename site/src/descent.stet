// Finds a low point of a smooth function by L-BFGS, which learns the function's curvature from its
// last few steps. Plain gradient descent crawls once the parts are jammed together.

const steps_remembered = 6
const longest_step = 1.0

// A step that was taken, how the gradient changed over it, and the product of those two.
type Lesson { step: List<F64>, change: List<F64>, curvature: F64 }

// Moves `point` downhill until the slope is under `tolerance`, and returns the height there.
// `measure` returns the height at a point, and adds its gradient to a list of zeros.
pub fn descend(
  edit point: List<F64>,
  tolerance: F64,
  max_steps: Int,
  measure: fn([F64], edit List<F64>) -> F64,
) -> F64 {
  var lessons = List<Lesson>()
  var gradient = List.filled(point.size, 0.0)
  var height = measure(point, edit gradient)

  for _ in 0..max_steps {
    if dot(gradient, gradient) <= tolerance * tolerance { break }
    direction = downhill(gradient, lessons)
    slope = dot(direction, gradient)

    // Shorten the step until it gains a fair share of what the slope promises.
    var share = min(1.0, longest_step / dot(direction, direction).sqrt())
    loop {
      if not (share > 1e-9) { return height }
      next = combined(point, direction, share)
      var next_gradient = List.filled(point.size, 0.0)
      next_height = measure(next, edit next_gradient)
      if next_height <= height + 0.0001 * share * slope {
        remember(edit lessons, combined(next, point, -1.0), combined(next_gradient, gradient, -1.0))
        (point, gradient, height) = (next, next_gradient, next_height)
        break
      }

      share *= 0.3
    }
  }

  height
}

fn remember(edit lessons: List<Lesson>, take step: List<F64>, take change: List<F64>) {
  curvature = dot(step, change)

  // Where the function doesn't curve upward, what was learned no longer applies.
  if curvature <= 1e-24 { return lessons.clear() }
  if lessons.size == steps_remembered { _ = lessons.remove(0) }
  lessons.push(Lesson { step, change, curvature })
}

// The two-loop recursion of Nocedal and Wright's Numerical Optimization, algorithm 7.4.
fn downhill(gradient: [F64], lessons: [Lesson]) -> List<F64> {
  var direction = gradient.map(slope => -slope)
  var weights = List.filled(lessons.size, 0.0)
  for i, lesson in reverse lessons {
    weights[i] = dot(lesson.step, direction) / lesson.curvature
    add_scaled(edit direction, lesson.change, -weights[i])
  }

  if lessons.last() is some(latest) {
    scale = latest.curvature / dot(latest.change, latest.change)
    for edit value in direction { value *= scale }
  }

  for i, lesson in lessons {
    correction = weights[i] - dot(lesson.change, direction) / lesson.curvature
    add_scaled(edit direction, lesson.step, correction)
  }

  direction
}

fn dot(a: [F64], b: [F64]) -> F64 {
  var total = 0.0
  for i, value in a { total += value * b[i] }

  total
}

fn add_scaled(edit a: [F64], b: [F64], scale: F64) {
  for i, value in b { a[i] += value * scale }
}

fn combined(a: [F64], b: [F64], scale: F64) -> List<F64> {
  List.filled_by(a.size, i => a[i] + b[i] * scale)
}

test "it follows Rosenbrock's curved valley to the bottom" {
  var point: List<F64> = [each(-1.2, 0.0, 3.0), 1.0]
  height = descend(edit point, 1e-8, 200, (at, gradient) => {
    (x, y) = (at[0], at[1])
    gradient[0] += 2.0 * (x - 1.0) - 400.0 * x * (y - x * x)
    gradient[1] += 200.0 * (y - x * x)
    (1.0 - x).powi(2) + 100.0 * (y - x * x).powi(2)
  })

  expect height < 1e-12 and point.all(value => value.is_near(1.0, 1e-5))
}
