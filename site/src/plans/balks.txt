Four Lands
#############
#>777777777.#
#...........#
#.777777777.#
#.........###
#.7777777.###
#.........###
#.7777777.###
#############

Church Furlong
###############
####>77777.####
####.......####
####.77777.####
####.......####
####.77777777.#
####..........#
#.77777777777.#
#.......#######
#.77777.#######
###############

The Steps
################
#>777777777777.#
#####..........#
#####.77777777.#
#####.......####
#####.77777.####
################
