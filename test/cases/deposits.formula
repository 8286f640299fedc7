r = rate / 100  round none or any to 4..8 places
growth = (1 + r) ^ years  round none or any to 4..10 places
value = principal * growth  round none or any to 2..6 places
gain = value - principal  round none or any to 2..4 places
tax = gain * 0.25  round none or any to 2..4 places
net = value - tax  round any to 2 places
