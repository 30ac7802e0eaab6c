input fund, force, years
survival = exp(-force * years)
share = fund / survival
