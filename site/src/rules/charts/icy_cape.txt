# # # # # # # # # # # # # # # # # # # # # # # # # # # # # # # # # # # # #
 # # # # # # . . . . . . . # # # # # # . . . . . . # # # # # # . . ~ ~ ~
~ ~ ~ . . . . . . . . . . . . . . . . . . . . T . . . . . . . . . . ~ ~ ~
 ~ ~ ~ . . . . . . . . M . . . . . . . . . . . . . . . . . . . . . . ~ ~
~ ~ ~ B . . . O . . . . . . . . . . . . . . . . . . . . S . . . . K ~ ~ ~
 ~ ~ ~ . . . . . . . . . . . . P . . . E . . . . . # . . . . . . . . ~ ~
~ ~ ~ ~ . . . . . . . . . . . . . . . . . . . . I . . . . . . . . . ~ ~ ~
 ~ ~ ~ ~ . . . . . . . . . . . . . . . . . . . . . . . . . . . . . ~ ~ @
~ ~ ~ ~ S . . . . . # . . I . . . . # . . . . . . . . . . . . . . ~ ~ ~ ~
 ~ ~ ~ ~ . . . . A . . . . . . . D . . . . N . . . . * . . . . . . ~ ~ ~
~ ~ @ ~ ~ . . . . . . . . . * . . . . . . . . . . . . . . . . . . ~ ~ ~ ~
 ~ ~ ~ ~ . . . . . . . . . . . . . . . . . . . . . . E . . . . L ~ ~ ~ ~
~ ~ ~ ~ ~ . . . . . . . . . L . . . . . * . . . . . . . # . . . . ~ ~ ~ ~
 ~ ~ ~ ~ . . . . * . . . . . . . . . . . . . . . . . . . . . . . ~ ~ ~ ~
~ ~ ~ ~ ~ . . . . . . . . . . . . . . . . R . . . . . . . . . . . ~ ~ ~ ~
 ~ ~ ~ ~ . . . . . . . . # . . . . O . . . . . . . A . . . . . . . ~ ~ ~
~ ~ ~ ~ . . . . T . . . . . . . . . . . . . # . . . . . . . W . . . ~ ~ ~
 ~ ~ ~ . . . . . . . . R . . . . . . . . . . . . . . . . . . . . . ~ ~ ~
~ ~ ~ ~ H . . . . . . . . . . U . . . . . . . G . . . . . . . . . . ~ ~ ~
 ~ ~ ~ . . . . . . . . . . . . . . . . C . . . . . . # # # # . . . . ~ ~
~ ~ ~ . . . . . . E . . . . . . . . . . . . . . . . # # # # # # # # ~ ~ ~
 # # # # # # . . . . . . . # # # # # # # # # # # # # # # # # # # # # # #
# # # # # # # # # # # # # # # # # # # # # # # # # # # # # # # # # # # # #
