sku,offer
EARBUDS,bank-offers
KURTA,all
