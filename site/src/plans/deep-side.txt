The Slip
################
#>999999999999.#
#.444444444444.#
#.444444444444.#
#..............#
####.......#####
################

Dunghill Close
###########
###....####
#>9999999.#
#.4444444.#
#.4444444.#
#.4444444.#
#.4444444.#
#.........#
###########

Seven Lands
##############
#>999999999.##
#.444444444..#
#.444444444..#
#.444444444..#
#.444444444.##
#.444444444.##
#.444444444.##
#...........##
##############
