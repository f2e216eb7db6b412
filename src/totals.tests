import ./requirements { Requirement }
import ./premiums { Workday }
import ./policy { Amount }
import ./samples { clock_in, monday }
import ./shortfalls { Shortfall }

fn paid(worker: Str, premium: Amount, is_provisional: Bool = false) -> Charge {
  Charge {
    workday: Workday { worker, date: monday },
    shift: "s1",
    shifts: ["s1"],
    clock_in,
    shortfall: Shortfall {
      need: Requirement.of(samples.rules[0], samples.unbroken),
      fault: :missing,
    },
    full_premium: 20,
    premium,
    is_provisional,
  }
}

test "a worker has one row, even if their charges aren't together" {
  expect rows([paid("Ben", 20), paid("Ana", 0, true), paid("Ben", 0.05, true)])
      .map(row => row.join("|"))
    == [
      "Worker|Premiums",
      "Ben|20.05|of which 0.05 is provisional",
      "Ana|0.00",
      "Total|20.05|of which 0.05 is provisional",
    ]
}
