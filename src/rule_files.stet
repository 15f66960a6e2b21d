// Reads the teams' rule files into one Sale. README.md describes the language.
import ./clause { Clause }
import ./names
import ./sale { Offer, Sale }
import ./source { Mistake, Place, Source }

const sale_keywords: List<Text> = ["sale", "accepts", "rounding"]

const offer_keywords: List<Text> = [
  "team", "priority", "discount", "categories", "except", "minimum", "dates", "payments", "group",
  "excludes",
]

// In `excludes`, this stands for every other offer, and in a --withhold file for every offer.
pub const all_offers = "all"

// Teams write these to mean "in no group". As a real group, they'd hide their offers' stacks.
const no_group: List<Text> = ["none", "-"]

// Clauses by their keywords.
type Section { clauses: Map<Text, Clause> = Map() }

// An offer whose clauses haven't been interpreted yet, since they may refer to later files.
data Draft { heading: Clause, body: Section }

pub fn parse(files: [Source]) -> Sale {
  var settings = Section {}, drafts = List<Draft>(), empty_files = List<Text>()
  for file in files {
    lines = clause.read_all(file)
    if lines.is_empty() { empty_files.push(file.name) }
    drafts.append(read_drafts(lines, edit settings))
  }

  var sale = Sale {
    days: settings.required("sale", "2027-10-25 to 2027-11-03").days(),
    payments: settings.required("accepts", "upi, card, cash").keys(),
    rounding: settings.required("rounding", "half-up").rounding(),
    offers: [],
    empty_files,
  }

  labels = collect_labels(drafts)
  for draft in drafts { sale.offers.push(draft.to_offer(sale, labels)) }

  sale
}

fn read_drafts(lines: [Clause], edit settings: Section) -> List<Draft> {
  var drafts = List<Draft>()
  for line in lines {
    if line.keyword == "offer" {
      drafts.push(Draft { heading: line, body: Section {} })
    } else if drafts.is_empty() {
      settings.add(line, sale_keywords)
    } else {
      drafts[drafts.size - 1].body.add(line, offer_keywords)
    }
  }

  drafts
}

fn Section.add(edit self, line: Clause, keywords: [Text]) {
  if not keywords.has(line.keyword) {
    fail line.mistake("expected {keywords.join(", ")} or offer, but found {line.keyword}")
  }

  if @clauses.get(line.keyword) is some(first) {
    fail line.mistake("{line.keyword} is already given at {first.place.describe()}")
  }

  @clauses[line.keyword] = line
}

fn Section.required(self, keyword: Str, sample: Str) -> Clause {
  @clauses.get(keyword) else fail Mistake {
    message: "one rule file must have a line such as \"{keyword} {sample}\" before its offers",
  }
}

fn Draft.label(self) -> Text { names.key(@heading.name()) }

// Returns all that `excludes` may name. Each label has only one meaning.
fn collect_labels(drafts: [Draft]) -> Set<Text> {
  var offers = Map<Text, Place>()
  for draft in drafts {
    label = draft.label()
    if label == all_offers {
      fail draft.heading.mistake("an offer can't be called {label}")
    }

    if offers.get(label) is some(first) {
      fail draft.heading.mistake("there's already an offer {label} at {first.describe()}")
    }

    offers[label] = draft.heading.place
  }

  var labels = Set.of(offers.keys())
  for draft in drafts {
    line = draft.body.clauses.get("group") else continue
    for group in line.keys() {
      if group == all_offers or no_group.has(group) {
        fail line.mistake("a group can't be called {group}")
      }

      if offers.has(group) {
        fail line.mistake("{group} is an offer, so it can't be a group too")
      }

      labels.add(group)
    }
  }

  labels
}

fn Draft.to_offer(self, sale: Sale, labels: Set<Text>) -> Offer {
  clauses = @body.clauses
  discount = clauses.get("discount") else fail @heading.mistake("this offer has no discount")
  var offer = Offer {
    name: @heading.name(),
    label: @label(),
    discount: discount.discount(),
    days: sale.days,
    payments: sale.payments,
  }

  if clauses.get("team") is some(line) { offer.team = line.name() }
  if clauses.get("priority") is some(line) { offer.priority = line.priority() }
  if clauses.get("categories") is some(line) { offer.categories = line.categories() }
  if clauses.get("except") is some(line) { offer.exceptions = line.categories() }
  if clauses.get("minimum") is some(line) { offer.minimum = line.amount() }
  if clauses.get("dates") is some(line) { offer.days = line.days() }
  if clauses.get("payments") is some(line) { offer.payments = read_payments(line, sale) }
  if clauses.get("group") is some(line) {
    offer.groups = line.keys()
    offer.excludes.extend(offer.groups)
  }

  if clauses.get("excludes") is some(line) { add_exclusions(edit offer, line, labels) }

  offer
}

// A misspelled method would keep its offer out of every stack, so it's refused.
fn read_payments(line: Clause, sale: Sale) -> List<Text> {
  methods = line.keys()
  if methods.first_where(method => not sale.payments.has(method)) is some(unknown) {
    fail line.mistake("the sale accepts {sale.payments.join(", ")}, but not {unknown}")
  }

  methods
}

fn add_exclusions(edit offer: Offer, line: Clause, labels: Set<Text>) {
  for label in line.keys() {
    if label == all_offers {
      offer.stands_alone = true
    } else if labels.has(label) {
      offer.excludes.push(label)
    } else {
      fail line.mistake("there's no offer or group called {label}")
    }
  }
}
