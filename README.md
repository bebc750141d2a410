# rebin
A Stet package that moves counts, amounts and averages from one set of bin edges to another.
