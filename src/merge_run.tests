import random
import system { FakeDisk }
import ./fact { Fact }
import ./order
import ./store { create }

with Fs, Disk, FileInfo, FileControl = FakeDisk.new()

fn pages_written_to_merge(folder: Path, facts: [Fact], pace: Pace) -> Int {
  create(folder)
  _ = change(folder, (edit store) => catalog.add(edit store, facts + [Fact("new", "new", "new")]))
  before = Disk.write_at.calls.size
  expect start(folder, GivenName("old"), GivenName("new"), pace)
    == "merged \"old\" into \"new\": {facts.size} moved, 0 collapsed\n"
  Disk.write_at.calls.size - before
}

test "whichever part a name is, its merge writes little more than a single step would" {
  set_time_limit(120s)
  var numbers = List.filled_by(12_000, i => i), rng = random.new(1)
  rng.shuffle(edit numbers)
  led_by_name = each(order.Order.all)
  facts = List.filled_by(numbers.size, i => led_by_name.fact(["old", "a{i}", "b{numbers[i]}"]))
  expect pages_written_to_merge("db", facts, Pace {})
    <= 2 * pages_written_to_merge("twin", facts, Pace { step_size: facts.size })
}
