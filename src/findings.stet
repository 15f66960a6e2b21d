// What each command finds, in one form that main can print and turn into an exit code.
import ./audit { Audit }
import ./budget { Steps }
import ./catalog { Product }
import ./checkout { is_safe }
import ./floors { Limits, Verdict }
import ./groups { Survey }
import ./json_report
import ./planning { Plan }
import ./sale { Sale }
import ./stacking { Stacking }
import ./text_report
import ./warnings
import ./withholding { Stock }

pub data Findings { verdict: Verdict, has_warnings: Bool, details: Details }

pub type Details =
  | check(Audit)
  | groups(Survey, warnings: List<Text>)
  | plan(List<Plan>, Audit)  // The audit is of the products with their plans in force.

pub spec fn has_nothing_to_warn_of(sale: Sale, stock: Stock) -> Bool {
  warnings.nothing_is_lost(sale, stock.products) and stock.unknown_skus.size == 0
}

pub fn of_check(stacking: Stacking, take stock: Stock, limits: Limits) -> Findings {
  claim result.has_warnings == not has_nothing_to_warn_of(stacking.sale, old stock)
  claim if result.verdict is :safe {
    Audit.verdict returned :safe
      and every product in (old stock).products { is_safe(stacking.sale, product) }
  }

  found = audit.run(stacking, stock.products, limits, stock.unknown_skus)
  Findings { verdict: found.verdict(), has_warnings: found.has_warnings(), details: :check(found) }
}

pub fn of_groups(stacking: Stacking, stock: Stock, product: Product, steps: Steps) -> Findings {
  claim result.has_warnings == not has_nothing_to_warn_of(stacking.sale, stock)
  claim if result.verdict is :safe {
    Survey.verdict returned :safe and is_safe(stacking.sale, product)
  }

  survey = groups.survey(stacking, product, steps)
  sale_warnings = warnings.find(stacking, stock.products, stock.unknown_skus)
  Findings {
    verdict: survey.verdict(),
    has_warnings: not sale_warnings.is_empty(),
    details: :groups(survey, sale_warnings),
  }
}

pub fn of_plan(stacking: Stacking, stock: Stock, limits: Limits) -> Findings {
  claim result.has_warnings == not has_nothing_to_warn_of(stacking.sale, stock)
  claim if result.verdict is :safe {
    Audit.verdict returned :safe and any planning.plan_all(_, products, _) returned plans {
      products == stock.products and every each in plans { is_safe(stacking.sale, each.product) }
    }
  }

  plans = planning.plan_all(stacking, stock.products, limits.steps)
  found = audit.run(stacking, plans.map(each => each.product), limits, stock.unknown_skus)
  proof warnings.withholding_loses_nothing(stacking.sale, stock.products, found.products)
  Findings {
    verdict: found.verdict(),
    has_warnings: found.has_warnings(),
    details: :plan(plans, found),
  }
}

pub fn Findings.as_text(self, sale: Sale, shows_all: Bool) -> Text {
  match @details {
    :check(found) => text_report.of_audit(found, shows_all)
    :groups(survey, sale_warnings) => text_report.of_survey(sale, survey, sale_warnings, shows_all)
    :plan(plans, found) => text_report.of_plans(plans, found, shows_all)
  }
}

pub fn Findings.as_json(self, sale: Sale) -> Text {
  match @details {
    :check(found) => json_report.of_audit(found)
    :groups(survey, sale_warnings) => json_report.of_survey(sale, survey, sale_warnings)
    :plan(plans, found) => json_report.of_plans(plans, found)
  }
}
