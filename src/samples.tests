// Jobs that several modules' tests share.
import ./job { Job }

pub const aluminium_json: Str = embed "../examples/aluminium.json"

pub fn aluminium() -> Job { job.parse(aluminium_json) }
