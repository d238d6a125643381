# One Meter Many Appliances

Collects whole-house power readings over UDP, to estimate which appliances ran and what each used.
