// The text that the command prints.
import printf
import ./job { Direction, Job }

pub fn describe_job(job: Job) -> List<Text> {
  var lines = List<Text>()
  if job.name is some(name) { lines.push(printf.replace_control_chars(name)) }

  diameter = job.cutter.diameter_mm.text().without_trailing_zeros()
  width = job.cut.width_mm.text().without_trailing_zeros()
  lines.push(
    "{diameter} mm cutter, {job.cutter.teeth.with_noun("tooth", "teeth")}, "
      + "{job.cut.milling.name} milling {width} mm wide, {job.cut.feed_per_tooth_mm} mm per tooth"
  )

  for direction in Direction.all {
    if not job.modes.any(mode => mode.direction == direction) {
      lines.push("No mode is given along {direction.name}, so the tool is taken as rigid that way")
    }
  }

  lines
}
