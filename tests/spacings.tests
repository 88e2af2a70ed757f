// A very long spacing keeps two groups of axles apart, and mustn't disturb either of them.

import /src/influence { Station }
import ./helpers/jobs { OwnedVehicle, job_with }

test "two axles are on a cantilever together if they fit, however far behind the front one" {
  (lead, step_length) = each((1e6, 1.0), (1e12, 1e4))
  (spacing, wanted) = each((4.3, 200.0), (4.4, 100.0))
  vehicle = OwnedVehicle { weights: [1.0, 100.0, 100.0], spacings: [lead, spacing] }

  job = job_with([4.3], [:fixed, :free], [vehicle], step_length)
  root = Station { span: 0, fraction: 0.0 }
  found = job.extreme(root, :shear, :maximum)
  expect found.value == wanted
  expect job.replay(root, :shear, :maximum, found.cause) == found
}
