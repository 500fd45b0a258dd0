// The address names the river, so that a link to it gives a friend the same rocks.
import router
import ./logbook
import ./rules/course { Course }
import ./rules/flood { parse_flood }
import ./rules/legs { Leg }

// A flood outranks a leg, even if its number makes no sense.
pub fn linked_course() -> Course? {
  if router.query("flood") is some(number) { return logbook.course_of(try parse_flood(number)) }
  leg = try Leg.from_name(try router.query("leg"))
  :leg(leg, try router.query("river")?.to_int())
}

pub fn show(course: Course) {
  match course {
    :leg(leg, seed) => router.replace("?leg={leg.name}&river={seed}")
    :flood(run) => router.replace("?flood={run.flood}")
  }
}

pub fn clear() { router.replace("?") }
