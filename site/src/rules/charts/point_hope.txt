# # # # # # # # # # # # # # # # # # # # # # # # # # # # # # # # # # # # #
 ~ ~ ~ ~ . . . . # # # # # # # # . . . . . . . . # # # # # # # # . . ~ ~
~ ~ ~ ~ ~ . . . . . . . . . . . . . T . . . . . . . . . . . . . . . ~ ~ ~
 ~ ~ ~ ~ . . . . . . . . . . . . . . ~ ~ ~ . . . . P . . . . . . . . ~ ~
~ ~ ~ ~ ~ . . . . . . . H . . . . . . . . . . . . . . . . M . . . . ~ ~ ~
 ~ ~ ~ ~ . . S . . . . . . . . U . . . . A . . . . . . . . . . . . ~ ~ ~
~ ~ ~ ~ ~ . . . . . . . . . . . . . . . . . . . . . . . . . . . . . ~ ~ ~
 ~ ~ ~ ~ . . . . . . . . . . . . . . . . . . * . . . O . . . . I . ~ ~ ~
~ ~ ~ ~ K . . . . . . . . . * . . . . . . . . . . . . . . . . . . ~ ~ ~ ~
 ~ ~ ~ . . . . . . C . . . . . . . . . . . . . . . . . . . . . . ~ ~ ~ ~
~ ~ ~ ~ . . . . . . . . . . . . . . . . . . . . . . . . . A . . . ~ ~ ~ ~
 ~ ~ ~ . . . . . . . . . . . . . . D . . . . . . . . . . . . . . ~ ~ ~ ~
~ ~ ~ N . . . I . . . . . . . . . . . . . . . . . . . . . . . . . ~ ~ ~ ~
 ~ ~ ~ . . . . . . . . . R . . . . # # . . E . . . . . . . . . R ~ ~ ~ ~
~ ~ ~ . . . . . . . . . . . . . . # # # . . . . . . . . . . . . . ~ ~ ~ ~
 ~ ~ ~ . . . . * . . . . . . . . # # # # . . . . . L . . * . . . . ~ ~ ~
~ ~ @ ~ . . . . . . . . . . . O . # # # # . . . . . . . . . . . . . ~ @ ~
 ~ ~ ~ ~ . . . . . . . W . . . . # # # # # . . . . . . . . . . . . ~ ~ ~
~ ~ ~ ~ T . . . E . . . . . . . # # # # # # . . . . . . . S . . . E ~ ~ ~
 ~ ~ ~ ~ . . . . . . . . . . . # # # # # # # . F . . . . . . . . . . ~ ~
~ ~ ~ ~ ~ . . . . . . . . . . # # # # # # # # . . . . . . . . . . . ~ ~ ~
 ~ ~ ~ ~ . . # # # # # # . # # # # # # # # # # # . . . . . # # # # # # ~
# # # # # # # # # # # # # # # # # # # # # # # # # # # # # # # # # # # # #
