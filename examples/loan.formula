# Was the balance rounded before it was carried forward?
opening  = previous(balance, principal)
interest = opening * rate / 1200      round half_up, down to 2, 4 places
balance  = opening + interest - paid  round none or half_up to 2 places
shown    = balance                    round half_up to 2 places
