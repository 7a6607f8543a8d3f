# # # # # # # # # # # # # # # # # # # # # # # # # # # # # # # # # # # # #
 # # # # # . . . . . . . # # # # # # # . . . . . . . # # # # # # # ~ ~ ~
~ ~ ~ ~ ~ ~ . . . . . G . . . . . . . . . . . L . . . . . . . . ~ ~ ~ ~ ~
 ~ ~ ~ ~ ~ . . . . . . . . . . . . . . S . . . . . . . . . . . . ~ ~ ~ ~
~ ~ ~ ~ ~ ~ . . . . . . . . . . . . . . . . . . . . . . . . . . ~ ~ ~ ~ ~
 ~ ~ ~ ~ ~ . . . . . . . . . E . . . . . . . . . . . . . . U . ~ ~ ~ ~ ~
~ ~ ~ ~ ~ ~ A . . . C . . . . . . . . . . . O . . . P . . . . ~ ~ ~ ~ ~ ~
 ~ ~ ~ ~ ~ . . . . . . . . . * . . . . . . . . . . . . . . . . ~ ~ ~ ~ ~
~ ~ ~ ~ ~ . . . . . . . . . . . . . . . . . * . . . . . . . . ~ ~ ~ ~ ~ ~
 ~ ~ ~ ~ . . . . . . . . . . . . . . . . . . . . . . . . . . S ~ ~ ~ ~ ~
~ ~ ~ ~ T . . . R . . . . . . . . . . . . . . . . . . I . . . ~ ~ ~ ~ ~ ~
 ~ ~ ~ ~ . . . . . . . . . . . . . . . . . . . . . . . . . . . ~ ~ ~ ~ ~
~ ~ ~ ~ . . . . . * . . . . O . . . M . . . . . . . . . . . . . ~ ~ ~ ~ ~
 ~ ~ @ ~ . . . . . . . . . . . . . . . . . D . . . . . * . . . . ~ ~ @ ~
~ ~ ~ ~ . . . . . . . . . . . . # # # # # . . . . . A . . . . . ~ ~ ~ ~ ~
 ~ ~ ~ ~ N . . . . E . . . . # # # # # # # # . . . . . . . . . H ~ ~ ~ ~
~ ~ ~ ~ ~ . . . . . . . . . . . # # # # # # # . . . . . . . . . . ~ ~ ~ ~
 ~ ~ ~ ~ ~ . . . . . . . . W . . . . . # # # . R . . . . . . . . ~ ~ ~ ~
~ ~ ~ ~ ~ ~ . . . . . . . . . . . . . . . . . . . . . E . . . . . ~ ~ ~ ~
 ~ ~ ~ ~ ~ . . . . . . . . . . . . . . . . . . . . . . . . . T . ~ ~ ~ ~
~ ~ ~ ~ ~ ~ B . . . . # # . . . . . . . . . . . . . . # # . . . . ~ ~ ~ ~
 # ~ ~ ~ ~ . . # # # # # # # # # . . . . . . . # # # # # # # # # ~ ~ ~ ~
# # # # # # # # # # # # # # # # # # # # # # # # # # # # # # # # # # # # #
