# # # # # # # # # # # # # # # # # # # # # # # # # # # # # # # # # # # # #
 ~ # # # # . . . . . # # # # # # # # # # # # # # # # # . . . . . . ~ # #
~ ~ ~ ~ ~ . . . . . . . # # # # # # # # # . . . . . . . . . . . . . ~ ~ ~
 ~ ~ ~ ~ . . . . O . . . . # # # # # # . . R . . . . . E . . . . B ~ ~ ~
~ ~ ~ ~ . . . . . . . . . . # # # # . . . . . . . . . . . . . . . . ~ ~ ~
 ~ ~ ~ T . . . . . . . . . . . # . . . . . . . . . . . . . . . . . ~ ~ ~
~ ~ ~ ~ . . . . . . . . . . L . . . . C . . . . O . . . . . N . . ~ ~ ~ ~
 ~ ~ ~ . . . . . . . P . . . . . . . . . . . . . . . . . . . . . . ~ ~ ~
~ ~ @ ~ . . . . . . . . . . . . . . . . . . . . . . . . . . . . . ~ ~ @ ~
 ~ ~ ~ . . . . . . . . . . . . . I . . . # . . . . * . . . . . . ~ ~ ~ ~
~ ~ ~ ~ . . . . * . . . . . . . . . . . . . . . . . . . . . . . ~ ~ ~ ~ ~
 ~ ~ ~ . S . . . . . . . U . . # # # . . . . . . . . . . . . . A ~ ~ ~ ~
~ ~ ~ ~ . . . . . . . . . . . . . . . . . . . . T . . . D . . . ~ ~ ~ ~ ~
 ~ ~ ~ ~ . . . . . . . . . . . . . . . * . . . . . . . . . . . . ~ ~ ~ ~
~ ~ ~ ~ ~ . . . . . E . . . * . . . . . . . . . . . . . . . . . . ~ ~ ~ ~
 ~ ~ ~ ~ ~ . . . . . . . . . . . . . . . . S . . . . . . . . . . ~ ~ ~ ~
~ ~ ~ ~ ~ H . . . . . . . . R . . . A . . . . . . E . . . . . . M ~ ~ ~ ~
 ~ ~ ~ ~ ~ . . . . . . . . . . . . . . . # . . . . . . . I . . . . ~ ~ ~
~ ~ ~ ~ ~ . . . . . . . . . . . . . . # # # # . . . . . . . . . . . ~ ~ ~
 ~ ~ ~ ~ ~ . . . . . G . . . . . . . # # # # # # . . . . . . . . . ~ ~ ~
~ ~ ~ ~ ~ . . . . . . . . . . . . # # # # # # # # . . . . . . . . . ~ ~ ~
 ~ ~ ~ ~ # # # # # # # . . . . # # # # # # # # # # # . . . # # # # # # #
# # # # # # # # # # # # # # # # # # # # # # # # # # # # # # # # # # # # #
