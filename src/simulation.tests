// Cuts metal step by step in time, from Newton's law and the force on each tooth. It shares no
// formula with the program, so it would catch a slip of sign or unit that the other tests share.
import math { pi, tau }
import ./job { Job }

const steps_per_tooth = 400

data Vector { x: F64 = 0.0, y: F64 = 0.0 }

// The force in N on a tool that has moved by `moved` mm since the last tooth passed, in a slot.
fn force(job: Job, depth_mm: F64, turned: F64, moved: Vector) -> Vector {
  var total = Vector {}
  for tooth in 0..job.cutter.teeth {
    turns = (turned + F64(tooth)) / F64(job.cutter.teeth)
    angle = tau * (turns - turns.floor())
    if angle >= pi { continue }

    chip_area = depth_mm * (moved.x * angle.sin() + moved.y * angle.cos())
    tangential = job.material.tangential_n_per_mm2 * chip_area
    radial = job.material.radial_n_per_mm2 * chip_area
    total.x += -tangential * angle.cos() - radial * angle.sin()
    total.y += tangential * angle.sin() - radial * angle.cos()
  }

  total
}

// Knocks the tool while it cuts a slot, and returns whether the vibration grows.
pub fn grows(job: Job, rpm: Int, depth_mm: F64) -> Bool {
  seconds = 60.0 / F64(rpm * job.cutter.teeth * steps_per_tooth)
  var positions = List.filled(job.modes.size, 0.0), speeds = List.filled(job.modes.size, 1.0)
  var surface = List.filled(steps_per_tooth, Vector {}), energies = [0.0; 3]

  for step in 0..300 * steps_per_tooth {
    var tool = Vector {}
    for i, mode in job.modes {
      if mode.direction == :x { tool.x += positions[i] } else { tool.y += positions[i] }
    }

    before = replace(edit surface[step % steps_per_tooth], tool)
    moved = Vector { x: tool.x - before.x, y: tool.y - before.y }
    push = force(job, depth_mm, F64(step) / F64(steps_per_tooth), moved)
    for i, mode in job.modes {
      newtons = if mode.direction == :x { push.x } else { push.y }
      omega = tau * mode.frequency_hz
      stretch = newtons / (1000.0 * mode.stiffness_n_per_um) - positions[i]
      speeds[i] += seconds * omega * (omega * stretch - 2.0 * mode.damping_ratio * speeds[i])
      positions[i] += seconds * speeds[i]
    }

    energies[step / (100 * steps_per_tooth)] += tool.x * tool.x + tool.y * tool.y
  }

  energies[2] > energies[1]
}
