time_zone,kilobyte,cent_rounding,international_prefix
Europe/London,1000,nearest,00
