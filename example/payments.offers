offer CARD10
  team Banks
  discount 10% up to ₹1,500
  minimum ₹5,000
  payments credit-card
  group bank-offers

offer UPI100
  team UPI
  discount ₹100
  minimum ₹999
  payments upi
  group bank-offers
