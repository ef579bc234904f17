Hedge End
#############
#>4444444444#
#.4444444444#
#.4444444444#
#.4444444444#
#.44444444###
#.44444444###
#############

The Ladder
#############
#>444444#####
#.444444#####
#.44444444###
#.44444444###
#.4444444444#
#.4444444444#
#.4444444444#
#.4444444444#
#############

Last Furlong
################
#>4444444444444#
#.4444444444444#
#....4444444444#
####.4444444444#
################
