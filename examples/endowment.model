# A made-up endowment, which pays the benefit on death or at maturity. Each policy has its own term.
input age, maturity_age, benefit, interest
years = maturity_age - age
project t to years

v = 1 / (1 + interest)
q[t] = min(1, 0.00003 * 1.1 ^ (age + t))

# These run backward from maturity.
assurance[years] = benefit
assurance[t] = v * (q[t] * benefit + (1 - q[t]) * assurance[t + 1])
annuity[years] = 0
annuity[t] = 1 + v * (1 - q[t]) * annuity[t + 1]
premium = assurance[0] / annuity[0]

reserve[years] = benefit
reserve[t] = v * (q[t] * benefit + (1 - q[t]) * reserve[t + 1]) - premium

# This runs forward from the start.
alive[0] = 1
alive[t] = alive[t - 1] * (1 - q[t - 1])
per_survivor[t] = reserve[t] / alive[t]
