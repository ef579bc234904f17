The Harp
###############
#>444444..#####
#.4444444..####
#.44444444..###
#.444444444..##
#.4444444444..#
#.44444444444.#
###############

Slant Acre
################
#####>44444444.#
####..44444444.#
###..44444444..#
##..44444444..##
#..44444444..###
#.44444444..####
################

Round Close
##############
###>444444.###
##..444444..##
#..44444444..#
#.4444444444.#
#.4444444444.#
#..44444444..#
##..444444..##
###..4444..###
##############
