// Why a product with its plan in force has only the offers that were kept.
part of planning

// Each of these offers is kept or withheld, and none that's withheld is promised.
spec fn Choice.settles(self, sale: Sale, offers: [OfferId]) -> Bool {
  (every id in offers { @kept.has(id) or names(@withheld, id) })
    and every entry in @withheld { not is_promised(sale, entry.offer) }
}

spec fn Choice.is_harmless(self, sale: Sale, product: Product) -> Bool {
  is_clear(sale, product, [], @kept) or every id in @kept { is_promised(sale, id) }
}

proof fn the_rest_are_kept(
  sale: Sale,
  product: Product,
  offers: [OfferId],
  choice: Choice,
  planned: Product,
) {
  require has_every_offer_for(offers, sale, product), choice.settles(sale, offers)
  require planned == Product { ..product, withheld: planned.withheld }
  require every id: Int {
    planned.withheld.has(id) == (product.withheld.has(id) or names(choice.withheld, id))
  }

  claim has_every_offer_for(choice.kept, sale, planned)
  claim if (every id in choice.kept { is_promised(sale, id) }) { has_only_promises(sale, planned) }

  prove every purchase: Purchase {
    every order: [OfferId] {
      if purchase.product == planned and checkout.accepts(sale, purchase, order) {
        checkout.is_drawn_from(order, choice.kept)
      }
    }
  } by {
    if purchase.product == planned and checkout.accepts(sale, purchase, order) {
      prove checkout.accepts(sale, Purchase { ..purchase, product }, order)
    }
  }
}
