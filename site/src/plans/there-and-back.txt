Home Piece
##############
##.........###
#>666666666..#
#............#
#.666666666..#
##.......#####
##############

The Pightle
##########
####....##
#>666666.#
#........#
###.6666.#
####....##
##########

Long Tongue
################
#####.........##
#..>6666666666.#
#..............#
#.666666666666.#
###.....########
################
