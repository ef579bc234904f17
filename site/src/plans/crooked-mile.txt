Dog Leg
################
#>66666.########
#.....6........#
###...6..66666.#
###...6..6...6.#
###...6666...6.#
#####........6.#
##########.666.#
################

The Crook
###############
#####.6666666.#
#####.6.....6.#
#>66666.....6.#
#.......66666.#
####....6...###
####.6666...###
###############

Snail Close
##############
#>6666666666.#
#..........6.#
#.6666666..6.#
#.6..####..6.#
#.6..####..6.#
#.6........6.#
#.6666666666.#
##############
