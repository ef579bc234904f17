Great Flat
##############
#>4444444444.#
#.4444444444.#
#.4444444444.#
#.4444444444.#
#.4444444444.#
#.4444444444.#
##############

The Boot
#############
#>44444.#####
#.44444.#####
#.44444.#####
#.44444.#####
#.444444444.#
#.444444444.#
#.444444444.#
#.444444444.#
#############

Stair Field
################
#>444444444444.#
#.444444444444.#
#.444444444.####
#.444444444.####
#.444444.#######
#.444444.#######
################
