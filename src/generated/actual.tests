// Runs the program's own repricing on generated files, and compares it with the model.
import ../allowances { Split }
import ../grants { Carried, Grant }
import ../records { Records }
import ../repricing { Repricing }
import ../tariff { Tariff }
import ./cases { Case }
import ./files { files_for }
import ./model { Outcome, Priced, Share, model }

fn name_of(grant: Grant) -> Text {
  name = grant.allowance.name
  match grant.source {
    :plan(stint) => "{stint.plan.name} {name}"
    :rolled_over(stint) => "{stint.plan.name} {name} (rolled over)"
    :addon(bought) => "{bought.addon.name} {name} ({bought.purchase.id})"
    :carried_over(Carried { bought, .. }) =>
      "{bought.addon.name} {name} ({bought.purchase.id}, carried over)"
  }
}

fn shares_in(split: Split) -> List<Share> {
  line = split.demand.record.line
  var shares = split.draws.map(draw => Share {
    line,
    allowance: name_of(draw.grant),
    units: draw.units,
    left: draw.left,
  })

  if split.charged > 0 { shares.push(Share { line, units: split.charged }) }
  shares
}

fn actual(case: Case) -> List<Outcome> {
  files = files_for(case)
  tariff = Tariff.load(file => files["{file.name}.csv"])
  records = Records.parse(files["records.csv"], tariff.settings.zone, tariff.settings.dialing)
  months = match case.other_plan {
    some(plan) => repricing.reprice_on_plan(records, tariff, plan.name)
    none => repricing.reprice(records, tariff)
  }

  months.map(priced => outcome_of(priced))
}

fn outcome_of(priced: Repricing) -> Outcome {
  var outcome = Outcome { repriced: priced.repriced.units, billed: priced.billed.units }
  for item in priced.items {
    var found = Priced { repriced: item.repriced.units, billed: item.billed.units }
    id = match item.subject {
      :fee(fee) => fee.plan
      :addon(bought) => bought.purchase.id
      :usage(piece) => {
        found.shares = piece.parts().flat_map(part => shares_in(part.split))
        piece.first().id
      }
    }

    expect not outcome.items.has(id)
    outcome.items[id] = found
  }

  outcome.passed_on = priced.ledger.balances
    .filter(balance => balance.grant.source is :rolled_over(_) | :carried_over(_))
    .map(
      balance => (
        name_of(balance.grant),
        Int(balance.grant.size else panic("the unlimited one isn't passed on")),
      )
    )
    .sorted()
  outcome.ran_out = priced.ledger.balances
    .filter_map(balance => balance.ran_out.map(out => (out.record.line, out.after)))
    .sorted()
  outcome
}

test "each month is priced as the model prices it" (case: Case) {
  expect actual(case) == model(case)
}
