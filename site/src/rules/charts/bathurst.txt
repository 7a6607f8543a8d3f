# # # # # # # # # # # # # # # # # # # # # # # # # # # # # # # # # # # # #
 # # # # # . . . . . . . . # # # # # # # # # # # . . . . . # # # # # # #
~ ~ ~ . . . . . . K . . . . . . # # # # # # # . . . . . . . . . . . ~ ~ ~
 ~ ~ . I . . . . . . . . . . . . . # # # # # . . . . . . . . . . . ~ ~ ~
~ ~ ~ . . . . . . . . . . S . . . . . # # . . . . . . . H . . . T . ~ ~ ~
 ~ ~ . . . . . . . * . . . . . . . . . . . . . . . . . . . . . . . ~ ~ ~
~ ~ ~ . . . . . . . . . . . . . . . . . . . . . R . . . . . . . . ~ ~ @ ~
 ~ ~ T . . . P . . . . . . . . E . . . . . . . . . . . * . . . . . ~ ~ ~
~ ~ ~ . . . . . . . . . . . * . . . . . . . . . . . . . . . . . . ~ ~ ~ ~
 ~ ~ ~ . . . . . . . I . . . . . . . . . . N . . . . . . . U . . . ~ ~ ~
~ ~ ~ ~ . . . . . . . . . . . . . . D . . . . . . . . . . . . . . S ~ ~ ~
 ~ ~ ~ O . . . . . . # # . . . . . . . # # # . . . . . . . . . . . ~ ~ ~
~ ~ ~ ~ . . * . . . . . . . . . . . . . . . . . . . . . . # . . . . ~ ~ ~
 ~ ~ ~ ~ . . . . . . . A . . . . . . . . O . . . . . . A . . . . . . ~ ~
~ ~ ~ ~ . . R . . . . . . . . W . . . . . . . . . . . . . . . . . . . ~ ~
 ~ @ ~ ~ . . . . . . . . . . . . . . . . . . . . . . . . . . . B . . ~ ~
~ ~ ~ ~ . . . . . . . . . . . . . . * . . . . . . . . . . . . . . . . ~ ~
 ~ ~ ~ . . . . . . . L . . . . . . . . . . . . * . G . . . . . . . . ~ ~
~ ~ ~ ~ . . . E . . . . . . . . M . . . . . . . . . . . . . . . . . ~ ~ ~
 ~ ~ ~ F . . . . . # # # . . . . . . . . . C . . . . . . . . E . . . ~ ~
~ ~ ~ . . . . # # # # # # # . . . . . . . . . . . . . . . . . . . . ~ ~ ~
 ~ ~ # # # # # # # # # # # # # # # # # # # . . . . . . # # # # # # # ~ ~
# # # # # # # # # # # # # # # # # # # # # # # # # # # # # # # # # # # # #
