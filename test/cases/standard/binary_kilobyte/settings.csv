time_zone,kilobyte,cent_rounding,
Europe/London,1024,up,
