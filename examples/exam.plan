# Only one of these fits the stick. The exam paper was saved later, but it's urgent and goes first.
school Gulu
school Lira
school Soroti
stick red 1MB

day 1 edit Gulu atlas 900KB
day 1 edit Gulu exam 200KB urgent
day 1 trip red Gulu Lira Soroti Gulu
day 8 trip red Gulu Lira Soroti Gulu
