# A made-up reserve for a savings policy, whose fund is shared among those who survive.
input age, years, premium, interest, exit_fee

reserve = fund_per_survivor * (1 - lapse_rate)
fund_per_survivor = premium * annuity / endowment
endowment = discount * survival

discount = accumulation ^ -years
accumulation = 1 + interest
annuity = (1 - discount) / ln(accumulation)

# Gompertz's law of mortality.
survival = exp(-hazard)
hazard = 0.00003 * ageing ^ age
  * (ageing ^ years - 1) / ln(ageing)
ageing = 1.1

# The higher the fee for leaving, the fewer people leave.
lapse_rate = 0.2 / (1 + exp(exit_fee / 50 - 4))
