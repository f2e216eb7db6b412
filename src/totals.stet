// The table that the clerk pays from.
import ./policy { Money }
import ./premiums { Charge }

// A heading, a row for each worker in the order of their first charges, and the grand total.
pub fn rows(charges: [Charge]) -> List<List<Text>> {
  claim result.size >= 2 and shows(result[result.size - 1], "Total", charges)

  // Everyone who has a charge has one row, and it adds up all of theirs and nobody else's.
  claim every charge in charges {
    any i in 1..result.size - 1 { result[i].first() == charge.workday.worker }
  }

  claim result[1..result.size - 1].all_distinct(row => row.first())
  claim every row in result[1..result.size - 1] {
    row.first() is some(worker) and shows(row, worker, charges_of(worker, charges))
  }

  var by_worker = Map<Text, Total>(), overall = Total {}
  for at, charge in charges {
    invariant adds_up(overall, charges[..at])
    invariant every worker: Text {
      adds_up(by_worker.get(worker) else Total {}, charges_of(worker, charges[..at]))
    }

    invariant every i in 0..at { by_worker.has(charges[i].workday.worker) }

    by_worker.get_or_insert(charge.workday.worker, Total {}).add(charge)
    overall.add(charge)
  }

  heading: List<Text> = ["Worker", "Premiums"]
  [heading]
    + by_worker.entry_list().map(entry => entry.value.row(entry.key))
    + [overall.row("Total")]
}

data Total { premiums: Money = 0, provisional: Money = 0 }

fn Total.add(edit self, charge: Charge) {
  @premiums += charge.premium
  if charge.is_provisional { @provisional += charge.premium }
}

fn Total.row(self, label: Str) -> List<Text> {
  claim spells(result, label, self)

  var row: List<Text> = [label, "{@premiums}"]
  if @provisional > 0 { row.push("of which {@provisional} is provisional") }
  row
}

spec fn shows(row: [Text], label: Str, charges: [Charge]) -> Bool {
  any total: Total { adds_up(total, charges) and spells(row, label, total) }
}

spec fn adds_up(total: Total, charges: [Charge]) -> Bool {
  total.premiums.units == charges.sum(charge => charge.premium.units)
    and total.provisional.units
      == charges.sum(charge => if charge.is_provisional { charge.premium.units } else { 0 })
}

spec fn spells(row: [Text], label: Str, total: Total) -> Bool {
  row.size == 2 + Int(total.provisional > 0)
    and row[0] == label
    and row[1] == "{total.premiums}"
    and if row.size == 3 { row[2] == "of which {total.provisional} is provisional" }
}

spec fn charges_of(worker: Str, charges: [Charge]) -> [Charge] {
  charges.filter(charge => charge.workday.worker == worker)
}
