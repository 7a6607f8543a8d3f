# # # # # # # # # # # # # # # # # # # # # # # # # # # # # # # # # # # # #
 # # # # # # # # # . . . # # # # # # # # # # # # # . . . ~ ~ # # # # # #
~ ~ ~ # # # ~ ~ ~ . . . . . . # # # # # # # # # . . . E . ~ ~ ~ ~ ~ # # #
 ~ ~ ~ ~ ~ ~ ~ ~ ~ . . . . . . . # # # # # # . . . . . . . ~ ~ ~ ~ ~ ~ ~
~ ~ ~ ~ ~ ~ ~ ~ ~ . O . . . T . . . # # . . . A . . . . . ~ ~ ~ ~ ~ ~ ~ ~
 ~ ~ ~ ~ ~ ~ ~ ~ . . . . . . . . . . . . . . . . . . . . . ~ ~ ~ ~ ~ ~ ~
~ ~ ~ ~ ~ ~ ~ ~ . . . . . . . . . . . . . . . . . . . . . ~ ~ ~ ~ ~ ~ ~ ~
 ~ ~ ~ ~ ~ ~ ~ M . . . . . . . . H . . . . . . . . . . R ~ ~ ~ ~ ~ ~ ~ ~
~ ~ ~ ~ ~ ~ ~ . . . . S . . . . . . . . W . . . N . . . . ~ ~ ~ ~ ~ ~ ~ ~
 ~ ~ ~ ~ ~ ~ ~ . . . . . . . . . . . . . . . . . . . . . ~ ~ ~ ~ ~ ~ ~ ~
~ ~ ~ ~ ~ ~ ~ . . . . . . . . . . . . . . . . . . . * . ~ ~ ~ ~ ~ ~ ~ ~ ~
 ~ ~ ~ ~ @ ~ . . . . . * . . . E . . . . * . . . . . . ~ ~ ~ ~ ~ @ ~ ~ ~
~ ~ ~ ~ ~ ~ ~ . . . . . . . . . . . . . . . . . . . . . ~ ~ ~ ~ ~ ~ ~ ~ ~
 ~ ~ ~ ~ ~ ~ . . . . . . . . . * . . . . . . . . . . . ~ ~ ~ ~ ~ ~ ~ ~ ~
~ ~ ~ ~ ~ ~ ~ C . . . . . . . . . . . . T . . . . . . E ~ ~ ~ ~ ~ ~ ~ ~ ~
 ~ ~ ~ ~ ~ ~ ~ . . . . A . . . . . . . . . . . O . . . . ~ ~ ~ ~ ~ ~ ~ ~
~ ~ ~ ~ ~ ~ ~ ~ . . . . . . . . . . . . . . . . . . . . ~ ~ ~ ~ ~ ~ ~ ~ ~
 ~ ~ ~ ~ ~ ~ ~ ~ . . . . . . . . . I . . . . . . . . . . ~ ~ ~ ~ ~ ~ ~ ~
~ ~ ~ ~ ~ ~ ~ ~ ~ . L . . . . . . . . . . S . . . . . . D ~ ~ ~ ~ ~ ~ ~ ~
 ~ ~ ~ ~ ~ ~ ~ ~ ~ . . . . P . . . . . . . . # # # # . . . ~ ~ ~ ~ ~ ~ ~
~ ~ ~ ~ ~ # # # # # # # . . . . . . . . # # # # # # # # # # # ~ ~ ~ ~ ~ ~
 ~ # # # # # # # # # # # # # # # # # # # # # # # # # # # # # # # # # ~ ~
# # # # # # # # # # # # # # # # # # # # # # # # # # # # # # # # # # # # #
