import ./policy { Amount }
import ./samples { missed }

fn paid(worker: Str, premium: Amount, is_provisional: Bool = false) -> Charge {
  Charge { ..missed(:meal, worker), premium, is_provisional }
}

test "a worker has one row, even if their charges aren't together" {
  expect rows([paid("Ben", 20), paid("Ana", 0, true), paid("Ben", 0.05, true)])
      .map(row => row.join("|"))
    == [
      "Worker|Premiums",
      "Ben|20.05|of which 0.05 is provisional",
      "Ana|0.00",
      "Total|20.05|of which 0.05 is provisional",
    ]
}
