offer GADGET15
  team Electronics
  discount 15% up to ₹2,000
  categories electronics
  except electronics/laptops
  dates 2027-10-27 to 2027-10-29

offer CLEARANCE
  team Fashion
  discount 40%
  categories fashion
  excludes all
