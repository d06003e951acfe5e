time_zone,kilobyte,cent_rounding,country_code,national_prefix,international_prefix
Europe/London,1000,down,44,0,00
