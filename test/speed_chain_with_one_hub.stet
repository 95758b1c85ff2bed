// Times splits of the longest chain with a hub, a fragment that has weak links to all the others.
import random
import ./support/timing { are_in_time }
import ./support/volumes { fragment_count }

// Fragment 0 is the hub, and the others are a chain. The scores are in millionths.
fn chain_with_hub(hub_score: fn() -> Int, chain_score: fn() -> Int) -> Text {
  var text = "threshold 0.00001\n"
  for id in 1..fragment_count {
    text.add("link 0 {id} 0.{hub_score().zero_pad(6)}\n")
    if id > 1 {
      text.add("link {id - 1} {id} 0.{chain_score().zero_pad(6)}\n")
    }
  }

  text
}

fn main() -> u8 {
  var rng = random.new(1), other_rng = random.new(2), in_time = List<Bool>()
  in_time.push(are_in_time("even chain", chain_with_hub(() => 10, () => 900_000), [
    ("SPLIT 1 99999", "OK 1 ann split c1 c2:#3cf06f:99999,c3:#f0d53c:1 0-1,1-2 0.90001 1 99999"),
  ]))

  uneven = chain_with_hub(() => 10 + rng.below(91), () => 500_000 + other_rng.below(500_000))
  in_time.push(are_in_time("uneven chain", uneven, [
    ("PREVIEW SPLIT 20000 80000", "OK c1 "),
    ("PREVIEW SPLIT 40000 60000", "OK c1 "),
  ]))

  if in_time.has(false) { 1 } else { 0 }
}
