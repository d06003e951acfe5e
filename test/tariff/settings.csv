time_zone,kilobyte,cent_rounding
Europe/London,1000,nearest
