time_zone,kilobyte,cent_rounding,country_code,national_prefix,international_prefix
Australia/Sydney,1000,nearest,61,0,0011
