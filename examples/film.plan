# A film that's larger than the stick goes round in two trips, and a quiz goes with the first.
school Gulu
school Lira
school Soroti
stick red 1MB
parts 300KB

day 1 edit Gulu film 1400KB
day 1 edit Gulu quiz 200KB
day 1 trip red Gulu Lira Soroti Gulu
day 8 trip red Gulu Lira Soroti Gulu
