# Five schools on two routes, which meet at Lira.
school Gulu
school Kitgum
school Lira
school Soroti
school Mbale
stick north 1MB
stick east 2MB

day 1 edit Gulu fractions 600KB
day 1 edit Gulu malaria 300KB
day 1 edit Mbale seed-saving 700KB
day 9 edit Kitgum fractions 500KB   # Kitgum and Mbale don't know of each other's edit.
day 9 edit Mbale fractions 400KB
day 16 edit Soroti choir 1500KB     # This won't fit on the northern stick.

day 1 trip north Gulu Kitgum Lira Gulu
day 8 trip north Gulu Kitgum Lira Gulu
day 15 trip north Gulu Kitgum Lira Gulu
day 22 trip north Gulu Kitgum Lira Gulu
day 29 trip north Gulu Kitgum Lira Gulu

day 2 trip east Mbale Soroti Lira Mbale
day 16 trip east Mbale Soroti Lira Mbale
day 30 trip east Mbale Soroti Lira Mbale

day 3 reread east
day 10 lose north
day 17 cut Lira after 1
day 17 delay east 3
