// Whole rankings of generated folders. The model writes its own files, so it shares no helper with
// the other tests.
import json
import server/scenarios { run_command, write_file }
import ../main { with_files }
import ../model { Merge, Ranking, World }
import ../samples { january }

fn check_against_model(world: World, merges: [Merge] = []) {
  with_files(world.files(merges), () => {
    outcome = run_command("report in --json --day 2027-01-{world.today.zero_pad(2)}")
    expect outcome.exit_code == 0
    expect json.decode<Ranking>(outcome.stdout) == world.ranking(merges)
  })
}

test "the report matches a model that knows each error's true bug" (world: World) with scenarios {
  check_against_model(world)
}

test "the report matches the model once bugs are merged" (world: World) with scenarios {
  pair = Merge { group: :first, into: :second }
  check_against_model(world, [pair])
  check_against_model(world, [pair, Merge { group: :second, into: :third }])
  check_against_model(world, [pair, Merge { group: :third, into: :second }])
}

test "on each day around its spikes, a bug fades just when the model says" (seed: u64)
    with scenarios {
  for today in 1..=10 { check_against_model(World.with_spikes(seed, today)) }
}

test "after a gap, a bug returns just when the model says" (seed: u64) with scenarios {
  for today in 8..=10 {
    world = World.with_gaps(seed, today)
    check_against_model(world)
    check_against_model(world, [Merge { group: :first, into: :second }])
  }
}

test "it makes no difference whether earlier days with no reports are in sessions.csv" (
  drawn: World,
  seed: u64,
) with scenarios {
  for world in [drawn, World.with_spikes(seed, 10), World.with_gaps(seed, 10)] {
    files = world.files([])
    with_files(files, () => {
      command = "report in --json --day {january(world.today)}"
      with_every_day = run_command(command)
      expect with_every_day.exit_code == 0

      var totals = files["sessions.csv"]
      for day in 1..world.today {
        if world.has_reports(day) { continue }
        totals = totals.lines().filter(row => not row.starts_with("{january(day)},")).join("\n")
        write_file("in/sessions.csv", totals)
        expect run_command(command) == with_every_day
      }
    })
  }
}
