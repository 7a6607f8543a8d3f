# # # # # # # # # # # # # # # # # # # # # # # # # # # # # # # # # # # # #
 # # ~ ~ . # # # # # # # # # # . . . . . . . # # # # # . . . . . . . # #
~ ~ ~ ~ . . . # # # # # # # . . . . . . . . . . . . . . . . W . . . ~ ~ ~
 ~ ~ ~ ~ . . . # # # # # . . . . . . . . . . . . . . . . . . . . . . ~ ~
~ ~ ~ ~ . . . . # # # # . . . E . . . . N . . . I . . . . . . . . . . ~ ~
 ~ ~ ~ G . . . . . # . . . . . . . . . . . . . . . . . O . . . . . F ~ ~
~ ~ ~ . . . . N . . . D . . . . . . * . . . . . . * . . . . . . . . . ~ ~
 ~ ~ ~ . . . . . . . . . . . . . . . . . . . . . . . . . . . . . . . ~ ~
~ ~ ~ . . . . . . . . . . . . . . . . . . . . . . . . . . . . . . . ~ ~ ~
 ~ ~ . . . . . . . . . . . O . . . . . . . . . . R . . . . . T . . . ~ ~
~ ~ ~ S . . . . . . . . . . . . . . . . . C . . . . . . . . . . . . ~ @ ~
 ~ @ . . . . . . . . . . . . . . . . . . . . . . . . . . . * . . . ~ ~ ~
~ ~ ~ . . . . . A . . . . . . . . S . . . . . . . . . . . . . . . . ~ ~ ~
 ~ ~ ~ . . . . . . . . M . . . . . . . . . . . . . . E . . . . . . ~ ~ ~
~ ~ ~ ~ . . . . . . . . . . . . . . . . . . . . . . . . . . . . . ~ ~ ~ ~
 ~ ~ ~ . . . * . . . . . * . . . . . . . . . . # . . . . . . A . . ~ ~ ~
~ ~ ~ ~ . . . . . . . . . . . . L . . . U . . # # # . . . . . . . ~ ~ ~ ~
 ~ ~ ~ ~ . . . T . . . . E . . ~ ~ ~ . . . # # # # # . . # # # . . ~ ~ ~
~ ~ ~ ~ I . . . . . . . . . . . . . . . . # # # # # # . . . . . . H ~ ~ ~
 ~ ~ ~ ~ . . . . . . . . . . . . . . . . # # # # # # # . P . . . . . ~ ~
~ ~ ~ ~ . . . . . . . . . . . B . . . . # # # # # # # # . . . . . . ~ ~ ~
 ~ ~ ~ . . . . # # # # # # # . . . . . # # # # # # # # # # . . . . . ~ #
# # # # # # # # # # # # # # # # # # # # # # # # # # # # # # # # # # # # #
