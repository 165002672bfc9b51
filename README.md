# Ringi

An HTTP service that circulates a trading house's proposals for their approval seals.
