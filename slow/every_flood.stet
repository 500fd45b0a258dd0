// Tries the simulated paddlers on every flood, which takes too long for `stet test`.
//
//     stet build slow/every_flood.stet && tmp/every_flood
import parallel
import /site/src/rules/flood { flood_count, reach_count }
import /site/src/testing/trials { all_passages, fault_of, is_fair, slowest_reaction_ticks }

fn main() -> u8 {
  faults = unfair_passages() + faulty_reaches()
  for fault in faults { Console.print(fault) }
  Console.print("{all_passages().size} passages and {flood_count} floods: {faults.size} faults")
  if faults.is_empty() { 0 } else { 1 }
}

// Each passage is tried at every reaction time, and at every place between two ticks.
fn unfair_passages() -> List<Text> {
  parallel
    .map(all_passages(), ((obstacle, spacing)) => {
      for reaction_ticks in 0..=slowest_reaction_ticks {
        for offset in 0..80 {
          if is_fair(obstacle, spacing, reaction_ticks, offset) { continue }
          return some(
            "{obstacle.stretch.name} from lane {obstacle.from}, with {spacing.drums} drums and a lead of {spacing.lead} m, reacting in {reaction_ticks} ticks"
          )
        }
      }

      none
    })
    .filter_map(fault => fault)
}

fn faulty_reaches() -> List<Text> {
  parallel
    .filled_by(flood_count * reach_count, n => {
      (flood, reach) = (n / reach_count, n % reach_count + 1)
      fault_of(flood, reach).map(fault => "flood {flood}, reach {reach}: {fault.name}")
    })
    .filter_map(fault => fault)
}
