# Gulu writes two lessons, and only one at a time fits the stick.
school Gulu
school Lira
stick red 1MB

day 1 edit Gulu maps 600KB
day 1 edit Gulu songs 500KB
day 2 trip red Gulu Lira Gulu
