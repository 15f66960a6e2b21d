// The reports that programs read. They list everything, and every amount is in paise.
import json { Json }
import time { Date }
import ./audit { Audit, Danger }
import ./floors { Stop, Verdict }
import ./groups { Survey }
import ./money { Paise }
import ./pairs { Pair }
import ./planning { Plan, Reason }
import ./receipt { Receipt }
import ./sale { Sale }

data AuditReport is Json {
  verdict: Verdict,
  rounding: Text,
  dangerous_stacks: List<StackEntry>,
  order_dependent_pairs: List<PairEntry>,
  products: List<ProductEntry>,
  warnings: List<Text>,
  withheld: List<WithheldEntry>? = none,  // Only `plan` has this.
}

data StackEntry { skus: List<Text>, example: Example }
data PairEntry { product_count: Int, cheaper: Example, dearer: Example }
data ProductEntry { sku: Text, verdict: Verdict, unfinished: Stop? }
data WithheldEntry { sku: Text, offer: Text, team: Text?, reason: Reason }

data SurveyReport is Json {
  verdict: Verdict,
  rounding: Text,
  has_every_group: Bool,
  groups: List<GroupEntry>,
  warnings: List<Text>,
}

data GroupEntry { max_discount_paise: Paise, is_exact: Bool, example: Example }

data Example {
  sku: Text,
  date: Date,
  payment: Text,
  list_paise: Paise,
  offers: List<Step>,
  paid_paise: Paise,
  floor_paise: Paise,
}

data Step { name: Text, team: Text?, discount_paise: Paise }

pub fn of_audit(audit: Audit) -> Text { json.encode(audit_report(audit)) + "\n" }

// The audit is of the products with their plans in force.
pub fn of_plans(plans: [Plan], audit: Audit) -> Text {
  withheld = plans.flat_map(plan => plan.entries.map(entry => {
    offer = audit.sale.offers[entry.offer]
    WithheldEntry {
      sku: plan.product.sku,
      offer: offer.name,
      team: offer.team,
      reason: entry.reason,
    }
  }))

  json.encode(AuditReport { ..audit_report(audit), withheld }) + "\n"
}

fn audit_report(audit: Audit) -> AuditReport {
  AuditReport {
    verdict: audit.verdict(),
    rounding: audit.sale.rounding.word,
    dangerous_stacks: audit.dangers.map(danger => stack_entry(audit, danger)),
    order_dependent_pairs: audit.pairs.map(pair => pair_entry(audit, pair)),
    products: List.filled_by(audit.products.size, index => product_entry(audit, index)),
    warnings: audit.warnings,
  }
}

pub fn of_survey(sale: Sale, survey: Survey, warnings: [Text]) -> Text {
  groups = survey.groups.map(group => GroupEntry {
    max_discount_paise: survey.product.price - group.lowest_possible,
    is_exact: group.is_exact(),
    example: example_of(receipt.example(sale, survey.product, group.cheapest.offers)),
  })

  report = SurveyReport {
    verdict: survey.verdict(),
    rounding: sale.rounding.word,
    has_every_group: survey.has_every_group,
    groups,
    warnings,
  }

  json.encode(report) + "\n"
}

fn stack_entry(audit: Audit, danger: Danger) -> StackEntry {
  StackEntry {
    skus: audit.skus(danger.products),
    example: example_of(audit.example(danger.deepest)),
  }
}

fn pair_entry(audit: Audit, pair: Pair) -> PairEntry {
  (cheaper, dearer) = pair.widest.examples(audit.sale, audit.products)
  PairEntry {
    product_count: pair.product_count,
    cheaper: example_of(cheaper),
    dearer: example_of(dearer),
  }
}

fn product_entry(audit: Audit, index: Size) -> ProductEntry {
  outcome = audit.outcomes[index]
  ProductEntry {
    sku: audit.products[index].sku,
    verdict: outcome.verdict(),
    unfinished: outcome.stop,
  }
}

fn example_of(receipt: Receipt) -> Example {
  purchase = receipt.purchase
  Example {
    sku: purchase.product.sku,
    date: purchase.date,
    payment: purchase.payment,
    list_paise: purchase.product.price,
    offers: receipt.lines.map(line => Step {
      name: line.offer.name,
      team: line.offer.team,
      discount_paise: line.amount_off,
    }),
    paid_paise: receipt.total,
    floor_paise: purchase.product.floor,
  }
}
