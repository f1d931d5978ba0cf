// The everyday commands. These tests run the real main on a simulated machine, and so do those in
// end_to_end/, which has a file for each other subject.
import server/scenarios { run_command, write_file }
import ./end_to_end/helpers { facts, failure, with_store }

// The other files start from here, since only this one can name `main`.
pub fn with_no_store(scene: fn()) { scenarios.run(main, autostart: false, scene: scene) }

test "any parts find their facts and counts" with scenarios {
  with_store(() => {
    expect facts("find -s library") == "library\tlift\tno\nlibrary\tramp\tyes\n"
    expect facts("find -p ramp -v yes") == "clinic\tramp\tyes\nlibrary\tramp\tyes\n"
    expect facts("find -v no -s ' market '") == "market\tramp\tno\n"
    expect facts("find -s lib") == ""
    expect facts("count") == "4\n"
    expect facts("count -p ramp") == "3\n"
    expect facts("count -s library -p ramp -v no") == "0\n"
    expect facts("tally value -p ramp") == "2\tyes\n1\tno\n"
    expect facts("tally subject") == "2\tlibrary\n1\tclinic\n1\tmarket\n"
    expect facts("explain -s library -v yes") == "order vsp: yes > library > *\n"
  })
}

test "a fact is kept once, and can be removed" with scenarios {
  with_store(() => {
    expect facts("add library ramp yes") == "0 added, 1 already known\n"
    expect facts("remove library ramp yes") == "1 removed\n"
    expect facts("remove library ramp yes") == "0 removed\n"
    expect facts("find -v yes") == "clinic\tramp\tyes\n"
    expect facts("check") == "ok: all three orders hold the same 3 facts\n"
  })
}

test "conflicts are the properties that have several values" with scenarios {
  with_store(() => {
    expect facts("conflicts") == ""
    for fact in ["market ramp yes", "market ramp steep", "library ramp no"] {
      _ = facts("add {fact}")
    }

    at_market = "market\tramp\tno\nmarket\tramp\tsteep\nmarket\tramp\tyes\n"
    expect facts("conflicts market") == at_market
    expect facts("conflicts") == "library\tramp\tno\nlibrary\tramp\tyes\n{at_market}"
  })
}

test "each kind of failure has its message and exit code" with scenarios {
  with_store(() => {
    expect run_command("bd add a b c") == failure(1, "there's no store in bd: make one with init")
    expect run_command("db add a '' c") == failure(2, "a part can't be blank")
    expect run_command("db find -s a -s b").exit_code == 2
    write_file("db/facts.root", "")
    expect run_command("db find")
      == failure(4, "the store is damaged: the root file has no signature")
  })
}
