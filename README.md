# When the Tanks Ran Dry

Rebuilds water deliveries and shortages from the levels in shared tanks.
