Wet Reins
################
#>777777777777.#
#.111111111111.#
#.111111111111.#
#.777777777777.#
################

Rushy Piece
#############
#>777777.####
#.111111.####
#.111111.####
#.777777.####
#.777777777.#
#.111111111.#
#.111111111.#
#.777777777.#
#############

Frog Hall
###############
#>77777777777.#
#.11111111111.#
#.11111111111.#
#.77777777777.#
#.7777777.#####
#.1111111.#####
#.1111111.#####
#.7777777.#####
###############
