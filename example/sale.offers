# These three lines go in exactly one file.
sale 2027-10-25 to 2027-10-31
accepts upi, credit-card, wallet, cash
rounding half-up
