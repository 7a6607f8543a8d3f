01:093 01:115 02:145 01:099 00:092 07:116 00:073 00:082 02:086 00:092
00:085 00:094 00:120 00:126 00:126 05:079 01:097 00:086 00:086 00:113
00:094 02:087 01:096 00:087 01:108 00:114 00:117 00:088 00:083 00:116
00:079 02:099 00:107 00:108 00:115 00:094 01:131 02:084 01:075 00:087
04:078 00:087 00:108 00:098 01:082 00:082 00:085 00:094 00:094 01:099
06:103 00:099 02:089 02:090 00:088 02:097 03:095 00:083 01:094 01:086
00:111 00:069 00:079 00:085 00:089 00:094 00:099 00:150 01:101 00:113
00:100 02:080 00:068 00:086 02:077 03:099 00:092 01:102 02:080 00:117
01:083 00:092 00:087 00:091 00:085 00:087 00:086 00:074 00:104 00:098
03:112 06:096 00:084 01:079 01:113 02:092 00:096 02:083 02:115 00:093
00:098 01:083 01:088 00:087 01:090 00:098 00:104 01:084 01:108 00:160
01:081 00:102 00:097 00:086 00:091 01:112 00:087 00:086 01:093 00:100
02:085 00:116 00:080 00:071 06:094 02:092 02:089 03:092 00:111 01:080
01:078 01:067 02:105 00:090 00:101 03:124 00:103 01:101 00:075 02:084
00:096 01:123 00:091 00:104 00:077 00:079 00:091 00:076 03:081 00:084
00:084 01:124 00:100 01:076 00:087 00:078 02:079 00:090 05:103 01:081
00:100 01:089 01:086 00:097 00:109 06:083 00:075 00:105 04:104 00:146
03:079 00:113 01:085 01:077 00:089 00:095 02:093 02:102 00:092 05:097
00:077 00:124 00:095 00:077 03:087 01:097 01:077 01:083 00:090 00:091
01:082 00:091 02:072 00:110 00:084 01:087 00:132 00:085 00:109 00:094
01:094 00:102 02:096 00:092 00:085 04:100 02:092 02:097 00:100 03:097
03:121 00:095 03:092 00:079 02:089 01:086 01:101 02:091 06:081 00:105
02:068 00:087 01:103 00:105 01:087 00:087 03:092 01:137 01:102 01:078
00:098 02:074 01:092 00:077 00:108 00:086 00:099 03:089 00:113 01:097
00:100 02:100 01:099 00:085 00:077 01:098 01:089 01:118 02:099 01:092
02:097 03:084 04:101 02:088 00:087 00:084 02:092 00:088 01:071 00:078
00:090 01:090 05:116 02:084 00:103 01:079 01:097 00:101 03:090 00:094
00:106 00:090 01:085 03:119 00:098 00:082 03:093 00:109 00:107 00:092
00:102 01:136 01:082 02:115 00:084 00:084 00:106 00:096 00:088 01:094
00:097 01:089 00:103 01:084 00:104 00:084 03:099 03:093 01:073 01:093
00:087 01:095 00:130 00:095 00:120 02:087 01:083 01:107 03:089 00:093
00:072 02:082 00:107 00:081 03:087 00:079 00:096 00:096 03:097 02:094
00:087 00:110 01:081 00:104 01:105 00:086 00:075 06:084 00:102 00:093
01:122 02:082 02:093 01:101 01:092 02:097 02:086 01:087 00:091 01:115
00:098 00:092 03:098 00:097 01:088 00:115 00:085 00:090 04:079 02:089
00:110 00:088 04:085 06:099 00:099 01:099 00:076 00:084 00:068 00:094
00:113 00:099 00:100 00:093 00:086 01:093 02:109 00:094 01:083 03:090
00:118 02:089 05:087 01:115 01:124 00:098 00:092 00:096 01:097 01:109
00:100 01:087 00:090 00:092 00:094 01:091 02:095 00:078 01:085 00:096
01:099 00:088 01:108 01:107 01:093 00:084 00:100 02:079 00:100 01:078
00:091 00:088 00:110 01:102 00:115 00:085 00:083 01:088 00:100 00:113
00:103 04:075 00:100 01:094 02:094 00:068 01:077 00:093 00:108 03:081
00:095 00:087 01:086 05:079 00:093 00:083 03:089 00:097 00:094 00:093
00:080 00:107 03:096 00:091 00:097 00:072 01:095 01:090 02:087 00:076
00:079 01:088 00:106 00:088 00:087 00:113 00:085 00:090 00:082 00:084
01:088 04:114 01:084 01:092 01:084 00:108 00:124 01:102 01:124 00:135
00:113 00:070 00:113 00:095 01:084 00:076 02:077 00:088 01:103 01:091
00:086 00:087 01:082 02:089 01:104 01:088 00:087 00:087 04:091 00:101
00:106 03:112 02:085 03:094 00:094 02:106 01:100 01:079 00:107 00:084
01:092 00:075 04:103 00:098 02:099 01:106 06:111 00:099 00:084 01:094
01:079 00:096 00:079 04:102 01:108 00:120 02:099 00:121 00:092 01:094
00:084 01:111 01:072 01:086 00:085 00:146 00:095 00:103 02:104 00:102
03:075 00:083 00:091 00:108 00:083 00:082 00:106 01:082 00:108 00:083
03:090 00:088 02:083 00:092 02:087 00:082 00:085 00:101 01:090 00:086
01:110 00:109 01:083 00:113 02:090 01:099 01:081 02:088 00:106 03:094
01:094 00:079 00:090 00:081 00:109 01:107 00:100 00:102 00:096 00:084
00:081 00:087 02:090 01:102 00:102 00:094 00:085 00:089 00:106 00:104
01:087 02:082 00:092 00:093 00:105 01:100 00:093 00:096 00:083 00:075
00:106 00:077 03:075 01:090 00:087 00:094 00:096 00:115 00:118 00:087
03:104 00:094 00:086 01:095 00:074 01:083 01:091 00:111 00:101 00:123
01:086 00:086 03:082 00:091 01:094 01:118 01:110 00:081 01:084 00:112
00:089 00:083 00:098 02:084 00:086 00:078 02:094 01:093 00:094 02:092
00:087 00:093 01:090 01:082 00:084 03:078 01:151 05:083 00:080 04:100
00:086 01:088 01:089 01:096 00:108 01:094 01:076 01:120 01:069 01:090
00:095 02:097 03:077 00:084 00:106 01:104 01:099 00:088 00:095 00:125
00:086 00:098 02:073 00:100 00:081 00:090 01:115 01:087 00:075 00:100
00:115 01:084 00:089 01:097 01:135 00:076 01:107 01:080 00:125 01:083
05:092 00:103 00:097 04:089 00:093 01:074 01:111 01:133 00:089 00:103
00:078 00:082 00:115 01:094 01:094 00:073 02:079 01:114 00:073 01:092
00:101 02:094 00:113 01:085 00:089 04:091 00:104 01:106 00:113 02:090
00:086 00:093 02:110 00:126 01:078 00:100 00:091 00:101 02:105 01:079
00:102 01:095 00:077 00:088 00:086 00:077 00:099 00:105 00:100 01:110
02:106 00:129 00:084 01:076 02:082 01:079 00:082 04:081 03:076 00:109
00:092 02:072 00:105 02:114 01:088 00:096 00:090 00:101 01:087 00:088
00:099 00:094 01:096 00:090 00:081 01:079 00:098 00:113 00:101 00:129
00:092 00:097 00:090 00:078 04:106 01:101 00:090 02:110 00:083 00:105
01:098 00:079 00:076 01:082 00:086 01:144 03:095 00:080 00:090 02:093
01:084 00:072 00:101 00:077 01:093 00:085 00:090 01:107 01:083 00:084
00:088 00:089 00:105 00:099 02:093 05:092 03:085 01:100 01:089 01:109
00:120 00:125 00:081 00:109 00:080 01:097 00:077 00:100 01:100 00:102
00:096 01:092 00:105 01:085 01:097 01:098 00:129 04:104 02:130 02:087
00:099 05:096 01:096 00:134 01:086 00:102 00:063 01:085 02:080 00:076
00:085 02:091 00:104 00:110 00:105 01:101 01:121 00:081 00:086 00:077
02:079 00:082 01:092 01:105 01:101 01:099 00:106 00:077 00:086 00:098
01:096 00:096 01:091 01:121 03:095 02:105 03:099 01:105 01:082 00:090
00:079 01:103 01:081 01:090 00:083 00:076 00:118 03:098 02:099 01:101
00:080 01:083 00:098 00:086 00:084 00:095 01:086 00:082 00:104 01:091
01:093 01:077 00:081 00:088 00:081 01:073 01:079 00:094 00:088 03:083
02:096 00:088 00:105 00:100 00:118 00:083 00:083 00:090 01:085 00:103
00:095 02:086 00:106 00:097 00:079 00:126 00:117 01:083 00:098 00:092
00:139 01:096 01:089 01:085 00:120 00:086 00:090 02:087 00:088 00:094
01:080 00:094 03:102 00:086 00:095 00:087 00:097 00:079 00:122 00:094
00:074 00:079 02:099 00:079 00:103 00:084 00:088 00:083 01:077 02:088
01:091 00:079 00:102 02:114 01:085 01:115 04:116 00:082 00:122 00:105
00:100 01:095 00:081 00:115 00:105 01:074 00:085 00:115 00:091 00:078
00:103 00:098 01:086 00:088 00:099 00:083 01:094 00:095 00:085 01:095
04:105 03:089 00:078 00:109 00:080 00:076 00:128 03:085 02:080 00:117
00:110 00:076 01:097 00:097 00:100 01:085 00:105 00:089 01:081 00:079
00:094 00:103 01:113 00:096 01:092 01:095 00:124 02:096 07:077 01:074
02:088 02:093 03:093 02:116 00:079 01:087 00:113 00:099 00:091 00:105
03:088 00:083 00:131 00:099 01:093 00:096 00:108 00:076 01:081 01:121
01:093 01:082 00:089 00:091 00:103 02:079 00:088 00:082 01:114 00:077
00:082 00:091 01:099 00:091 00:093 01:102 01:109 00:083 01:100 00:086
03:102 04:100 00:086 00:109 00:102 01:121 00:097 00:119 00:096 01:108
00:083 00:083 00:100 00:105 00:113 00:111 01:101 00:085 00:095 01:109
00:105 00:101 00:099 00:081 01:087 02:100 01:116 00:076 01:077 00:104
00:097 00:078 01:085 00:089 00:106 00:099 02:080 00:085 00:091 01:073
02:094 00:096 00:101 00:087 01:092 00:070 08:129 00:113 00:087 03:147
00:091 01:103 00:101 03:086 00:087 01:112 00:087 02:096 00:088 00:084
00:077 01:088 01:094 01:081 02:091 01:085 01:087 01:111 02:095 00:131
01:080 00:118 02:116 00:091 00:100 02:082 04:088 00:083 01:106 00:083
01:095 01:108 02:072 02:091 00:101 00:088 00:100 00:130 00:097 00:083
00:103 00:093 00:109 02:090 03:109 00:085 00:111 05:108 01:108 01:076
00:088 00:095 02:084 00:086 00:093 00:084 00:073 00:093 00:086 04:087
00:087 00:083 00:098 04:089 01:090 01:102 04:083 02:087 05:097 00:112
01:098 00:106 00:077 00:095 00:073 01:081 00:105 00:097 00:095 00:088
03:094 00:119 00:096 00:111 01:099 01:097 02:128 00:112 02:101 02:100
00:104 03:094 00:106 00:080 00:125 02:096 03:081 00:090 00:088 01:095
00:074 00:095 01:095 01:091 00:070 00:080 00:088 00:080 01:100 04:085
00:114 01:077 00:099 02:075 04:111 03:080 02:095 00:133 00:079 04:097
01:112 02:087 02:099 01:093 00:133 00:098 00:100 00:100 01:088 00:088
00:089 00:097 01:096 00:089 00:090 00:092 01:106 00:082 03:082 00:072
01:087 01:087 00:083 00:097 02:100 01:088 01:103 01:084 01:091 02:083
00:100 01:106 02:087 01:081 05:075 00:091 01:081 01:082 00:091 02:096
00:124 01:086 04:095 02:097 01:091 01:101 05:083 02:096 00:093 00:093
00:098 01:069 00:095 00:080 00:077 00:114 01:090 01:092 00:095 01:090
00:116 00:105 01:078 00:092 00:093 00:084 01:086 01:097 01:094 00:088
00:089 04:105 00:086 00:097 00:103 02:104 03:115 02:103 01:106 01:156
00:083 00:085 01:080 00:093 01:098 03:080 03:092 00:087 00:108 03:068
00:082 00:091 00:111 00:084 01:087 00:082 00:078 01:092 00:097 01:104
00:117 02:107 00:086 03:099 00:091 00:113 01:096 01:082 00:089 00:081
01:095 01:100 00:098 01:107 03:114 03:090 00:084 00:084 01:114 01:099
01:104 01:080 00:078 01:089 00:105 00:115 02:086 00:092 01:085 01:094
02:114 01:093 00:089 01:077 00:086 00:087 00:081 02:112 02:106 00:118
00:089 00:115 00:076 01:100 00:085 01:120 01:086 00:083 00:088 00:087
01:088 01:092 00:104 01:108 01:092 01:083 00:079 01:085 00:089 00:095
00:080 01:090 00:087 00:098 00:114 00:084 00:082 01:097 00:088 01:078
00:085 00:101 01:093 01:097 01:085 00:090 01:092 00:088 00:075 00:112
05:081 01:093 00:088 00:073 00:073 00:085 02:096 01:085 00:074 01:117
03:118 02:118 01:089 01:074 02:089 01:078 01:078 02:107 00:109 00:118
03:081 01:091 01:133 00:099 00:084 00:088 00:093 00:102 02:081 00:091
00:095 00:076 00:100 00:082 01:099 00:086 00:092 02:106 00:133 00:098
00:109 00:073 00:088 02:090 00:103 00:103 01:080 03:125 01:102 00:102
00:095 01:086 01:103 00:097 01:093 03:089 00:109 03:084 01:120 00:077
01:110 00:102 01:103 00:092 00:106 02:096 02:077 00:101 01:093 00:091
02:106 03:103 04:085 00:120 01:089 01:110 00:101 00:107 00:093 02:135
01:092 02:085 00:077 02:074 03:073 01:088 00:087 02:091 00:134 00:085
04:091 01:084 01:097 00:094 01:085 02:097 02:131 00:102 00:105 00:146
03:090 00:106 00:089 00:107 00:108 03:074 00:097 01:089 01:117 00:089
01:090 00:096 00:088 00:111 00:090 00:112 00:093 01:076 02:088 01:093
01:103 00:092 01:126 03:087 00:117 00:123 00:124 00:102 01:089 00:079
05:142 00:086 01:094 00:092 03:081 00:090 00:087 01:081 02:093 00:100
00:090 02:100 00:080 01:080 00:093 00:073 01:102 01:105 00:093 01:092
04:113 00:083 01:083 00:084 00:124 00:094 01:097 02:082 01:079 01:098
00:103 01:115 00:084 01:073 00:107 00:076 00:132 00:081 00:090 00:087
00:086 00:078 00:096 01:103 00:089 00:089 05:095 02:105 00:075 00:107
00:074 01:085 00:103 00:087 00:100 00:091 05:092 00:091 00:082 00:090
02:117 00:084 02:090 00:101 00:141 02:099 00:088 00:111 04:091 02:085
00:103 00:093 03:097 01:099 00:084 00:085 00:084 01:087 00:083 03:097
01:133 01:082 01:098 00:087 01:119 00:089 01:099 00:111 01:097 02:084
03:089 00:098 01:076 00:114 00:088 02:086 00:104 01:098 01:095 01:083
00:120 02:098 01:107 00:104 00:088 00:100 01:078 06:117 00:082 00:083
00:113 00:092 00:084 01:124 00:096 01:096 03:088 01:111 00:116 00:092
02:083 01:095 02:091 00:083 00:081 00:081 02:080 00:109 00:099 00:082
02:129 00:080 00:097 01:083 00:081 00:083 01:096 00:076 00:095 00:094
00:084 01:095 03:090 00:098 02:088 01:094 01:088 00:095 00:102 01:084
00:095 02:094 00:100 01:094 00:092 00:081 00:089 00:085 00:098 00:105
00:076 00:083 02:096 00:098 02:095 01:105 01:115 00:107 00:084 00:091
00:086 00:088 05:110 04:111 01:089 00:084 02:090 01:112 00:105 01:095
01:085 01:096 00:083 00:078 03:106 00:073 00:089 02:105 00:099 00:095
01:097 00:083 03:102 01:100 00:078 00:070 00:098 03:090 00:089 01:093
00:090 01:070 00:078 00:086 00:103 01:105 00:100 00:107 01:107 02:101
02:091 01:076 00:093 01:077 02:113 00:084 00:090 00:116 00:093 00:083
01:099 01:094 00:097 00:098 01:117 00:092 01:077 01:087 00:087 00:094
03:087 00:104 00:109 00:082 00:099 00:121 00:081 01:094 00:129 01:098
01:084 00:107 01:084 00:110 00:092 00:099 00:097 00:096 01:085 02:092
00:079 00:087 00:092 01:086 00:093 00:094 00:103 00:094 00:081 01:072
00:098 01:086 01:082 00:094 05:111 00:082 03:098 01:089 00:075 00:105
01:077 00:084 00:071 03:079 02:093 01:115 00:093 00:086 00:083 00:091
01:081 00:081 00:096 03:105 00:082 00:082 00:082 00:084 02:107 03:083
00:097 00:091 00:089 00:090 00:070 00:112 00:112 01:090 00:112 00:085
00:095 00:094 00:091 02:074 04:121 00:104 00:098 00:096 02:113 00:097
01:086 05:099 00:099 02:097 02:094 00:082 00:086 00:116 02:122 00:091
01:083 03:108 00:104 00:101 00:076 01:090 00:100 00:082 00:107 01:093
00:121 00:081 00:128 00:081 00:106 00:113 01:081 01:087 00:092 01:084
01:077 01:104 00:107 01:102 00:108 00:078 00:120 00:075 00:098 01:089
00:104 00:097 00:083 00:118 02:087 05:132 01:100 00:086 00:080 01:091
02:089 03:122 00:110 00:120 01:084 03:082 01:089 00:091 04:093 01:083
00:089 00:085 01:095 00:091 02:091 01:125 00:101 00:114 00:103 01:097
01:084 00:092 01:098 00:113 00:089 00:103 00:077 00:106 02:085 01:102
01:084 00:098 01:085 06:096 00:085 01:085 01:104 01:107 02:082 01:099
00:095 00:085 02:064 00:097 00:079 00:111 02:101 01:089 00:083 00:114
00:076 00:103 00:084 02:114 00:077 01:083 02:099 00:080 00:094 00:089
02:090 01:085 00:086 00:082 05:107 02:107 00:097 00:065 00:088 01:113
00:080 00:118 00:100 05:136 01:074 00:067 02:101 01:088 00:110 00:090
01:072 00:095 00:088 02:084 00:111 00:077 04:109 00:109 00:085 01:096
00:133 01:081 00:090 01:098 01:072 00:083 00:090 01:104 01:088 01:111
00:096 01:112 02:104 01:099 01:118 01:073 01:078 02:077 00:084 01:119
00:078 01:103 01:105 01:073 01:121 00:097 01:075 01:070 00:094 01:092
00:075 00:099 02:092 00:080 02:083 00:078 00:104 01:095 00:100 01:089
00:091 00:093 02:089 01:101 00:083 00:089 01:094 02:078 00:088 03:099
00:104 00:151 01:089 02:084 00:083 01:087 01:074 00:099 00:114 01:119
01:096 02:077 00:097 00:084 00:105 00:082 00:102 00:086 03:091 01:095
00:077 00:093 08:086 01:107 02:088 00:089 00:103 01:096 00:073 04:079
01:101 00:101 00:098 00:128 00:104 00:080 05:103 01:091 02:123 00:090
00:095 02:089 00:106 00:097 00:090 00:101 01:115 00:090 01:121 01:083
01:086 05:093 00:092 00:104 00:099 01:090 00:083 00:102 00:078 01:097
00:102 00:084 01:117 02:078 00:101 00:088 02:093 02:122 00:087 00:106
00:107 01:092 00:102 00:099 02:097 03:089 01:092 01:093 01:081 00:124
00:077 00:086 00:094 00:109 03:108 00:082 00:095 00:092 00:088 00:078
04:093 00:106 00:085 00:082 02:082 02:091 00:107 01:096 03:091 00:102
00:097 00:088 00:103 02:102 00:096 01:096 00:091 00:110 01:089 00:075
00:078 00:089 02:083 00:116 01:086 00:077 04:065 02:085 04:083 01:095
01:097 01:094 00:108 00:100 02:092 00:143 00:118 00:076 00:102 01:070
00:086 02:095 00:080 00:099 00:103 00:094 01:087 00:098 03:088 01:093
00:081 02:089 01:088 00:083 00:089 00:102 01:092 00:090 00:090 02:091
00:084 00:086 01:087 00:083 04:079 01:094 00:096 00:090 00:088 00:093
01:109 02:084 02:117 01:092 00:114 01:096 03:086 01:092 01:087 00:078
01:105 00:079 00:097 00:090 02:093 01:099 00:104 04:080 00:090 00:100
02:134 01:084 01:090 01:088 00:121 00:096 00:086 00:095 00:107 00:139
00:093 00:082 00:080 03:109 03:096 00:104 00:089 00:077 01:082 00:095
00:076 04:091 01:088 00:097 01:098 00:103 00:101 00:095 00:106 00:088
00:088 01:077 01:099 00:091 02:101 00:074 00:100 00:102 00:087 00:108
00:097 00:092 01:097 00:091 01:103 00:095 00:080 00:071 02:099 00:077
00:094 01:086 00:096 01:088 00:096 01:077 00:104 00:095 01:098 00:100
05:107 00:087 00:111 02:089 01:082 00:079 01:118 03:121 02:077 02:078
01:097 02:096 03:101 02:083 00:101 00:113 00:100 01:078 00:114 01:076
00:105 00:080 00:091 01:083 01:090 00:070 00:091 00:080 04:081 00:092
02:106 00:072 02:112 00:114 03:124 00:091 00:089 00:110 00:083 01:092
02:104 01:103 00:078 00:090 00:088 00:076 00:077 02:104 03:079 00:130
03:104 00:089 00:085 01:083 01:078 01:089 00:075 01:111 00:075 01:070
00:100 01:096 01:091 05:084 03:092 01:110 00:112 00:085 01:073 00:102
02:080 00:092 00:075 01:109 00:101 00:098 00:100 00:082 01:095 01:089
00:094 00:077 00:088 01:083 00:085 01:089 00:089 00:100 00:096 00:079
00:095 04:085 01:090 00:094 00:080 01:098 00:090 00:074 00:090 00:082
00:087 01:093 00:069 00:069 00:088 01:087 01:094 01:084 00:098 02:102
00:090 01:097 01:086 00:102 00:090 00:088 00:091 00:073 00:106 00:101
00:104 01:111 00:100 00:108 01:087 00:081 01:102 00:109 00:079 03:111
01:082 01:086 00:090 00:072 02:087 00:093 01:091 01:077 00:079 02:107
02:087 00:095 00:101 01:120 02:090 00:083 00:119 01:091 00:104 00:089
00:091 01:071 01:089 05:105 00:128 00:074 00:115 00:067 00:085 01:095
01:082 00:091 00:076 00:080 00:073 00:083 00:107 00:105 02:095 00:097
02:104 00:091 00:090 00:081 00:084 00:107 03:091 00:081 01:089 00:078
00:123 00:109 02:123 02:099 00:083 02:100 04:102 01:109 00:083 00:078
00:091 00:100 00:091 00:105 00:085 00:085 00:094 01:074 00:095 00:086
00:075 00:098 01:102 05:101 01:081 01:084 02:086 00:095 03:097 00:096
02:095 00:086 00:075 00:082 02:080 05:077 01:108 04:102 00:133 02:090
00:078 00:072 00:081 00:115 03:102 01:083 03:098 00:123 00:099 01:116
00:122 00:121 02:087 05:115 00:091 01:089 00:110 00:129 03:101 00:086
01:098 00:090 01:093 00:118 00:110 00:087 01:087 00:096 02:140 00:083
01:086 02:086 00:089 00:089 00:087 02:089 00:125 00:087 00:092 00:083
01:088 01:094 01:108 00:094 00:110 01:084 00:091 00:092 00:094 00:098
00:088 02:084 01:128 05:090 02:108 00:104 00:075 03:109 00:104 01:114
00:097 01:101 00:075 02:092 01:112 02:090 00:094 00:089 00:109 02:090
00:102 03:087 00:092 03:078 01:083 03:086 00:099 04:097 00:096 01:090
00:112 00:083 00:083 00:102 00:111 01:095 00:089 01:091 00:102 00:086
00:102 00:076 00:081 00:089 00:112 01:087 01:103 01:085 01:084 00:099
00:075 00:083 01:088 01:123 00:103 02:089 00:115 00:089 00:086 04:098
01:083 00:097 00:092 00:096 00:089 01:095 00:120 01:099 00:098 01:151
00:099 00:081 00:076 04:091 01:093 03:085 00:091 07:099 01:087 00:096
00:103 10:100 01:103 00:082 00:094 00:082 00:096 01:095 01:090 00:077
02:106 01:070 00:082 03:086 01:086 01:120 03:090 00:096 01:094 00:090
02:083 01:130 01:097 01:093 00:068 00:081 00:084 01:089 01:087 01:093
01:087 07:101 00:086 00:095 01:093 00:101 01:094 01:089 01:074 03:111
01:089 00:094 00:100 00:106 00:095 00:103 03:100 01:074 01:116 00:102
00:103 01:092 01:085 00:089 00:075 00:071 00:090 00:080 00:110 00:080
01:093 00:090 03:118 00:076 01:114 02:101 00:091 00:084 03:080 00:110
01:085 00:121 00:110 00:081 00:092 01:085 02:087 00:110 08:075 01:104
03:087 00:084 03:093 00:095 01:075 01:089 01:096 00:083 00:097 00:102
00:094 01:134 01:078 04:140 00:082 00:116 00:152 03:084 00:095 00:092
02:121 00:081 02:083 00:117 02:080 01:102 00:091 04:073 00:134 02:077
02:092 01:084 00:074 01:092 01:085 01:102 00:107 03:092 02:094 00:098
02:102 00:102 01:088 01:076 00:076 00:080 00:080 01:083 03:086 02:096
01:085 00:110 01:101 01:087 00:095 00:110 00:089 00:101 00:092 00:088
01:093 00:132 01:081 01:090 01:104 00:091 01:106 00:080 01:088 00:113
02:096 02:089 03:113 00:095 00:108 00:076 01:102 00:114 01:106 00:113
00:077 00:104 00:091 00:095 01:084 00:089 00:108 04:081 00:089 01:076
03:108 01:091 00:096 02:098 01:087 01:111 00:087 02:096 03:087 02:094
00:109 00:079 01:083 00:131 00:100 00:080 00:085 01:085 05:097 00:089
00:102 00:087 00:091 00:109 00:110 01:104 00:122 00:094 00:067 00:080
00:094 01:096 00:113 01:107 01:097 09:074 00:120 03:083 00:087 00:116
00:090 00:125 00:097 00:076 00:085 00:073 03:095 00:102 00:078 00:106
00:075 03:087 02:087 00:107 00:087 00:091 01:087 03:105 00:076 06:075
01:118 01:090 00:107 00:110 00:117 02:104 00:085 00:097 00:103 00:079
02:084 00:096 00:109 00:100 00:095 06:070 00:086 01:092 00:092 00:075
01:093 02:087 00:074 01:090 00:078 00:101 00:084 00:107 00:084 00:094
00:081 00:085 00:103 01:096 00:107 06:096 00:089 00:081 00:086 01:088
02:091 06:101 03:094 00:082 02:077 00:077 02:081 01:084 02:099 00:077
00:103 00:085 00:084 00:101 04:081 03:092 00:077 00:091 01:095 00:116
00:105 00:079 00:107 00:101 00:092 01:086 00:070 02:073 00:106 00:096
00:105 01:087 00:092 00:090 00:089 04:086 01:124 00:091 02:089 04:113
01:080 00:087 00:080 00:109 02:093 04:109 01:107 01:083 03:079 01:089
00:083 00:101 01:086 00:057 00:088 00:079 00:104 00:093 00:103 01:100
00:087 01:106 01:082 00:083 00:096 00:092 01:120 00:085 00:091 00:083
02:101 00:073 00:094 01:091 00:110 01:085 01:114 00:080 03:112 00:095
00:074 00:087 00:096 00:105 00:077 01:104 00:099 01:085 01:085 00:095
00:103 00:081 01:081 01:082 01:107 01:081 00:087 00:073 00:094 00:106
01:088 00:108 01:103 00:097 01:088 00:129 02:083 04:096 00:120 00:097
00:093 00:092 01:119 00:087 01:082 03:092 00:106 01:099 01:109 00:114
00:092 01:102 01:107 00:080 00:120 00:077 01:118 00:109 01:103 01:081
00:085 00:082 00:105 01:096 01:077 00:096 01:090 07:091 00:086 01:103
01:082 00:091 00:079 00:118 01:088 00:092 03:083 00:091 01:083 00:093
00:100 01:086 00:094 00:110 02:106 00:096 00:069 00:100 00:099 00:088
00:108 00:094 00:096 01:116 01:102 00:102 00:090 01:090 01:110 01:079
00:090 00:091 00:086 00:113 00:093 01:106 02:079 00:121 00:078 01:094
00:102 02:088 00:083 00:085 00:094 03:088 00:095 00:085 02:105 02:098
00:084 00:105 00:089 00:089 00:110 00:098 00:116 00:121 00:081 01:083
01:086 01:098 00:087 04:080 00:088 01:079 01:090 00:075 01:079 05:093
01:099 01:072 00:120 00:097 01:091 01:112 00:090 03:087 01:101 01:101
00:102 01:094 02:088 00:083 00:080 00:103 00:096 00:093 01:082 04:080
00:092 00:132 01:090 02:099 03:083 00:103 00:083 02:093 00:108 05:096
00:079 00:088 01:110 02:076 00:078 03:094 00:105 00:096 00:087 00:092
00:094 01:127 02:105 00:097 03:132 00:086 00:109 00:093 03:083 00:092
00:151 00:103 00:114 04:105 01:098 00:110 00:087 02:087 01:086 00:110
01:084 02:109 01:106 02:084 01:103 01:117 01:086 00:091 00:089 04:141
03:085 00:094 01:084 01:094 01:119 00:109 01:094 01:087 01:108 01:080
00:095 01:150 03:095 00:084 03:075 00:100 00:109 00:130 00:085 01:095
00:093 00:076 00:096 00:082 02:096 00:081 00:116 01:100 04:109 00:082
01:091 00:102 00:101 00:091 00:086 00:082 00:083 01:083 01:077 01:092
00:087 01:087 01:088 00:118 00:099 00:084 01:117 00:084 00:094 05:084
00:134 01:080 00:085 00:105 02:089 00:105 01:094 01:113 00:089 00:093
02:114 00:091 02:114 00:106 02:101 05:105 01:089 02:123 00:095 00:100
05:094 01:101 03:092 00:106 00:087 00:091 00:098 00:102 00:098 00:085
00:093 00:102 03:099 00:101 01:101 00:087 03:104 00:097 00:096 00:099
01:081 01:106 02:100 00:104 00:103 00:099 03:090 00:113 00:089 00:094
02:085 00:080 01:097 00:102 00:108 00:082 02:121 01:090 00:102 00:101
01:115 00:111 01:107 00:083 00:082 00:085 03:081 00:088 03:085 00:118
00:106 05:085 00:124 00:113 01:107 00:095 00:126 02:096 00:100 00:097
00:096 00:080 01:109 01:103 00:093 01:085 00:106 00:095 01:108 03:080
00:113 00:077 00:112 00:099 00:111 01:093 01:095 00:096 00:093 06:102
02:086 02:106 01:122 00:110 01:109 00:099 00:098 01:088 00:107 05:088
00:094 01:099 01:079 02:086 02:116 00:101 00:083 01:072 01:112 00:081
02:089 01:083 00:103 00:090 00:092 00:087 00:084 06:074 00:121 00:091
00:092 04:088 01:078 05:130 00:106 03:094 00:092 00:088 04:125 00:073
02:099 00:075 00:099 00:108 00:088 05:084 00:112 01:135 01:087 01:083
00:097 02:087 01:091 01:097 00:097 01:113 01:105 02:084 00:102 00:088
00:114 06:095 01:097 00:081 02:083 00:082 00:081 01:087 01:084 00:107
00:094 00:082 00:115 00:110 00:084 00:122 03:090 01:087 01:091 00:123
00:093 00:091 02:093 00:100 00:098 00:113 00:088 00:110 00:078 02:081
00:081 02:104 01:099 05:119 03:075 01:100 00:101 03:081 01:106 01:088
03:092 02:082 01:087 00:100 01:097 00:096 01:124 03:103 00:079 01:086
02:111 04:080 05:086 01:084 02:118 00:106 00:076 03:080 01:112 00:078
00:135 00:100 00:123 00:095 00:090 00:093 01:093 00:067 03:076 02:098
00:073 00:084 00:102 00:091 01:081 00:070 04:101 00:105 00:093 01:084
03:097 01:087 00:094 01:087 00:095 01:083 02:079 01:095 01:092 00:089
01:115 00:123 00:097 00:088 00:092 00:104 01:101 01:091 00:086 00:093
00:086 00:084 00:087 01:103 02:075 00:104 00:109 00:106 00:113 00:089
02:096 04:098 00:093 03:091 01:107 00:086 00:076 00:074 01:131 00:097
00:082 00:087 01:089 00:090 01:094 02:084 00:091 00:097 00:086 04:095
00:089 05:103 00:086 01:088 00:086 01:098 00:094 01:086 00:104 00:094
01:079 01:095 01:099 00:093 01:125 00:076 01:104 00:087 00:080 00:086
03:081 00:095 04:110 01:091 01:094 01:102 00:105 01:086 03:101 01:139
00:088 01:090 00:077 00:093 00:085 00:106 00:093 02:076 00:090 00:091
00:112 00:088 01:094 00:081 01:083 07:101 01:079 02:104 01:107 00:090
00:097 00:118 01:079 00:078 00:088 01:086 00:086 00:104 00:090 00:094
00:086 00:089 01:090 00:089 00:092 00:115 01:088 00:099 01:095 00:095
00:080 01:092 00:105 01:091 00:097 00:080 00:084 01:120 00:095 02:094
00:084 00:093 01:085 00:096 01:107 00:095 01:076 04:086 01:081 00:085
02:083 01:082 00:081 01:092 00:100 00:075 01:094 02:094 00:084 01:101
01:083 00:098 00:088 00:100 00:095 00:089 02:081 01:105 00:096 01:128
01:085 00:080 00:093 00:072 01:087 00:084 00:092 01:091 05:090 00:089
00:091 00:090 01:082 00:080 00:107 00:098 00:079 02:091 00:116 00:131
01:102 00:074 00:095 00:105 01:096 00:077 02:115 01:085 01:090 00:085
02:105 00:140 00:080 00:112 01:079 01:105 00:109 01:096 01:112 01:097
02:091 00:110 02:107 02:089 01:078 00:076 02:085 01:093 06:106 04:096
02:077 00:087 02:117 00:112 02:084 01:101 01:082 01:093 01:100 01:078
01:082 00:110 00:089 02:104 00:109 00:088 00:106 00:081 02:099 00:091
00:086 01:096 02:084 00:126 00:100 00:081 00:095 00:084 00:080 00:090
00:093 02:117 00:110 00:076 00:106 02:082 00:079 00:106 03:085 00:077
01:090 00:101 00:102 00:108 00:093 02:083 00:094 00:085 01:091 00:075
00:080 01:087 00:109 01:084 00:093 01:115 00:085 00:079 00:084 01:089
00:098 01:089 02:085 01:096 01:088 01:095 02:095 00:075 00:088 00:096
00:081 00:082 02:096 01:090 00:118 01:112 00:085 00:086 00:080 00:086
01:111 00:098 00:084 00:100 00:097 00:082 01:093 01:085 02:102 00:078
01:093 00:089 01:083 00:086 01:079 02:105 00:099 00:108 00:075 07:097
00:115 00:092 00:091 01:093 00:103 00:104 00:086 00:090 00:096 00:089
00:085 00:078 00:097 00:097 00:099 00:097 00:098 00:114 00:110 01:079
00:089 00:103 00:080 02:098 00:112 02:087 03:085 00:108 00:082 03:101
02:114 00:091 00:082 00:088 03:077 00:085 00:104 00:088 01:082 00:094
01:116 01:081 00:094 01:084 00:131 00:093 00:087 01:102 01:089 01:107
01:093 06:111 00:102 02:086 00:087 01:093 00:083 00:085 02:094 00:089
01:093 00:084 01:100 03:086 00:071 00:098 00:092 00:095 00:083 02:100
00:083 00:104 01:084 00:110 01:090 00:073 03:089 00:092 05:077 01:142
02:082 01:096 01:088 00:122 00:079 00:081 00:090 02:098 01:087 00:101
00:110 00:084 00:099 02:097 00:094 00:096 01:095 00:091 00:093 03:108
00:078 01:083 00:105 00:119 01:085 00:086 01:106 04:094 01:088 01:093
01:079 01:085 00:085 00:082 00:103 01:085 00:081 00:082 00:088 00:125
00:114 00:089 07:087 00:083 00:084 00:089 04:162 00:099 00:138 04:085
00:084 00:078 03:073 02:082 04:109 00:077 00:120 02:140 00:074 01:092
00:078 01:083 00:092 00:106 01:083 00:079 00:091 00:111 00:095 01:086
00:082 00:096 03:088 00:098 00:099 00:087 00:099 00:095 01:105 01:080
01:090 00:085 00:113 00:093 00:081 04:095 02:096 00:090 01:099 00:087
02:078 01:103 01:080 00:105 02:106 00:076 00:088 04:094 00:077 00:111
06:094 03:079 00:079 00:072 00:088 01:099 00:131 00:087 00:098 00:108
00:098 03:107 00:085 00:122 02:083 00:092 00:115 00:101 00:106 00:121
00:094 00:120 00:107 00:106 00:118 02:090 00:076 00:093 01:106 00:086
01:086 01:093 00:087 02:089 00:084 01:099 00:083 00:074 00:090 01:107
00:092 00:077 02:096 02:120 00:101 00:087 00:079 02:092 00:092 02:099
00:102 00:096 00:090 02:089 00:087 01:095 00:092 03:097 00:094 00:077
06:104 00:103 01:101 00:104 00:091 02:089 00:098 00:097 02:084 00:093
01:079 00:096 00:129 00:078 00:078 00:098 03:082 00:111 00:108 00:079
02:113 04:100 00:086 02:086 01:085 00:108 00:094 00:090 01:086 01:088
02:100 01:073 00:083 00:091 00:078 00:089 00:097 00:086 00:122 02:093
04:089 00:091 00:089 00:090 03:093 00:098 00:090 00:091 02:126 00:106
00:067 03:119 00:112 00:088 00:102 00:092 00:081 02:098 00:126 00:079
03:087 00:081 00:117 02:098 00:101 00:082 02:088 00:097 00:111 00:107
00:085 00:082 00:086 00:079 01:127 00:087 00:081 00:097 01:081 00:093
01:085 00:125 01:105 00:085 01:094 01:101 00:097 00:113 00:094 00:101
01:087 03:074 00:090 00:111 00:091 01:109 01:098 00:097 00:087 01:087
00:085 00:115 01:121 00:114 02:128 00:148 03:114 01:071 00:084 01:094
00:092 00:086 01:116 01:095 00:086 02:087 00:105 01:110 00:078 01:102
00:118 00:111 00:086 04:081 01:089 00:088 00:089 00:082 02:112 03:082
00:085 00:105 00:097 00:082 02:080 00:112 00:083 03:085 00:085 00:078
00:094 00:100 00:080 00:083 02:100 03:084 00:095 01:084 02:086 02:091
01:090 00:105 02:084 00:093 01:091 00:093 01:100 00:090 00:115 00:095
00:100 00:092 00:092 03:088 00:094 02:081 00:098 02:085 00:094 00:089
00:092 00:085 01:101 04:078 01:122 01:086 06:086 00:077 02:120 00:085
07:133 01:093 00:085 00:083 00:092 03:113 02:100 00:091 00:104 00:092
00:078 00:087 00:091 00:092 00:112 01:097 01:089 01:102 00:082 00:112
00:088 01:073 02:100 00:093 01:077 00:102 00:112 00:117 01:132 05:092
01:099 00:091 00:085 00:075 02:088 00:081 01:111 02:102 01:107 00:081
01:089 04:089 00:098 03:088 01:086 00:102 00:089 00:086 00:101 00:083
00:089 00:081 00:107 00:109 00:136 00:083 00:120 00:088 00:097 00:103
01:086 00:113 01:098 01:080 00:086 00:095 03:103 00:100 02:077 00:100
00:116 01:093 04:086 00:128 00:107 01:099 00:092 00:139 00:111 04:087
00:105 00:113 07:087 01:105 00:085 01:092 00:072 02:091 03:088 01:096
00:087 00:122 01:106 00:082 00:081 00:078 00:125 03:097 00:104 01:110
01:118 01:083 01:093 01:101 04:097 00:084 00:113 00:104 01:072 00:082
01:089 00:103 00:100 00:088 00:086 01:101 02:093 00:093 00:088 00:072
00:079 01:096 00:077 00:088 01:144 01:088 01:108 00:078 01:097 00:104
04:091 01:079 00:099 00:094 00:103 00:079 04:092 01:089 02:079 00:089
00:082 00:100 01:076 00:119 00:084 01:083 02:093 03:103 00:087 00:082
02:116 00:080 01:082 00:096 02:095 00:096 00:106 00:084 01:126 00:091
00:100 00:080 00:080 00:098 00:090 04:078 00:100 00:095 00:081 01:099
00:091 00:094 03:090 02:087 00:087 00:087 00:079 00:099 00:119 00:092
03:115 01:081 00:081 00:097 00:072 00:087 00:115 00:114 01:097 01:079
00:091 00:092 00:119 02:087 01:092 00:092 02:092 00:103 00:097 00:088
01:084 00:096 00:093 00:090 01:091 00:087 00:092 00:099 00:078 00:090
02:087 02:082 04:083 00:082 00:100 00:093 00:088 03:084 03:096 00:098
00:135 00:107 00:101 00:089 00:087 00:136 02:066 00:088 02:093 00:094
01:091 02:083 01:126 02:089 03:098 01:117 00:104 02:098 02:090 01:082
00:106 00:083 00:080 00:082 00:089 00:122 05:077 00:077 00:079 01:078
00:105 00:098 00:090 01:097 01:092 00:106 00:075 00:101 02:119 00:081
00:095 02:087 02:101 00:083 01:104 01:119 02:095 01:091 00:111 00:096
00:079 01:075 03:091 00:104 01:080 04:098 00:084 00:087 00:092 06:102
00:089 00:078 00:109 00:091 01:082 00:091 00:078 00:086 00:106 02:080
03:082 01:086 02:100 00:097 01:095 00:082 01:087 03:084 01:099 01:080
00:084 00:085 01:145 00:093 00:084 02:103 02:114 01:091 05:099 02:108
00:106 00:089 01:092 00:088 00:080 00:126 01:123 00:087 00:102 00:093
01:076 00:103 01:108 00:088 02:102 00:134 00:097 02:079 02:085 00:081
00:101 00:101 00:083 00:079 00:076 00:096 00:105 01:093 01:091 00:093
00:113 00:092 00:091 00:093 06:083 01:088 00:089 00:100 02:106 02:098
00:090 00:106 00:104 03:095 01:080 00:111 02:092 00:097 01:091 01:079
00:083 01:101 00:090 02:087 00:099 00:103 00:101 01:095 01:095 00:100
03:102 00:077 00:096 00:117 00:105 00:094 00:107 00:123 00:078 00:086
01:083 01:083 00:093 01:092 00:089 01:077 00:101 00:075 00:091 01:091
01:089 00:084 00:110 00:102 00:096 00:108 00:089 02:110 05:100 02:114
00:080 01:085 00:097 00:079 02:087 01:104 03:087 01:082 00:081 00:080
02:104 03:114 03:092 00:086 00:085 01:073 00:069 00:101 00:106 02:104
02:091 01:088 01:090 00:090 01:106 00:095 01:129 00:112 00:086 00:098
01:084 00:087 00:093 00:072 00:084 01:088 00:082 00:096 00:087 01:084
02:083 00:071 00:105 00:081 01:081 00:073 04:092 00:119 00:090 03:093
00:084 00:094 01:080 00:094 01:072 01:094 00:111 00:104 00:091 01:076
04:114 00:080 00:104 01:082 00:105 00:098 01:089 01:087 00:089 00:105
01:110 01:102 01:094 00:082 02:093 00:080 02:089 00:109 00:082 01:124
00:096 01:078 00:087 00:099 03:091 00:119 00:110 04:082 00:091 02:085
00:091 00:096 00:099 01:086 01:076 01:077 00:105 01:086 02:094 01:110
02:090 00:109 00:093 00:104 00:100 01:094 00:085 00:080 01:078 01:083
03:087 01:100 00:088 01:101 01:091 00:082 05:102 00:076 01:096 00:098
00:082 08:110 00:078 00:081 00:098 00:084 00:121 02:089 00:084 00:078
05:090 01:103 00:076 00:092 00:067 00:105 01:139 01:116 00:077 02:091
00:109 00:083 00:117 00:084 04:090 03:100 00:081 02:108 02:093 00:093
01:111 00:112 00:095 01:075 02:101 00:080 00:084 00:094 00:080 01:116
02:093 01:094 00:077 00:108 01:087 00:113 01:086 01:108 01:088 01:131
00:105 01:081 02:085 01:087 00:075 00:095 01:088 00:113 00:111 02:131
01:103 00:105 01:085 02:112 03:087 01:099 00:107 00:076 01:088 01:113
00:097 00:093 02:091 00:122 00:104 05:130 00:110 03:100 00:103 00:076
00:088 00:072 02:096 04:100 00:094 00:104 00:098 00:083 00:097 00:107
03:091 00:093 01:099 00:101 01:091 02:099 01:092 00:085 00:098 00:090
01:101 00:081 01:089 00:103 00:088 00:104 00:110 00:084 01:088 00:098
00:102 01:083 00:117 00:081 00:078 00:141 00:080 00:081 00:084 01:085
00:096 02:109 00:109 01:080 00:109 03:104 01:101 01:087 01:099 00:093
00:092 01:089 00:090 00:087 00:115 01:094 02:086 01:099 00:094 00:099
02:090 00:090 00:092 01:090 02:090 02:099 00:086 00:098 00:098 00:079
00:083 01:088 01:089 01:086 00:084 01:111 00:091 00:099 00:100 00:094
00:082 00:084 00:088 00:092 00:087 02:099 00:104 00:082 00:107 00:102
00:096 01:111 00:096 01:120 00:081 00:094 01:102 00:083 00:106 00:069
01:100 01:098 03:091 01:086 00:081 00:093 00:143 04:104 04:094 01:094
02:094 00:090 00:070 00:107 00:071 00:088 01:115 03:095 00:095 02:085
01:075 00:086 00:104 01:097 00:079 00:110 02:085 00:072 01:085 00:083
00:085 00:077 01:094 05:092 03:117 00:103 01:089 00:086 00:106 00:102
01:105 01:083 02:069 01:090 02:088 02:078 00:108 00:091 00:096 00:078
00:106 01:080 00:095 04:081 00:093 00:089 00:083 00:073 00:072 02:094
03:099 07:076 03:083 00:099 00:100 00:078 05:075 01:107 04:098 00:099
01:084 00:119 00:074 00:120 02:124 00:085 00:099 01:099 01:083 02:094
00:087 00:088 00:089 01:094 00:117 00:088 00:081 02:077 03:091 04:131
02:091 00:093 00:091 03:081 00:105 00:089 00:078 00:095 00:104 00:094
00:106 01:099 01:101 00:119 00:085 02:105 00:082 02:110 00:108 00:091
00:103 00:096 03:083 00:095 00:089 01:099 01:095 06:103 00:097 00:094
02:085 00:075 01:083 01:083 01:080 00:090 00:088 00:103 00:097 01:093
03:083 00:078 00:088 00:087 01:079 01:117 00:094 00:119 00:092 00:084
00:111 01:081 00:098 00:092 00:100 01:103 00:078 00:086 00:085 01:097
00:096 00:113 00:078 00:090 02:102 01:113 00:085 02:077 00:090 02:086
01:116 00:110 01:092 00:099 00:123 00:091 01:100 01:087 01:086 00:095
00:087 01:085 00:088 00:072 00:142 00:096 00:130 00:084 02:089 00:088
04:072 00:087 01:107 00:119 04:083 01:092 00:069 00:098 00:086 01:085
01:097 02:084 00:090 00:118 01:088 00:098 00:090 00:088 00:096 01:085
01:121 00:157 01:091 00:120 00:089 01:084 03:088 02:105 01:081 00:095
00:081 05:091 00:091 01:100 02:103 02:104 00:120 02:091 01:111 02:106
00:105 02:084 02:086 00:087 01:103 01:096 00:084 00:106 02:085 00:091
01:074 02:102 01:116 00:103 00:093 00:093 01:140 04:084 00:108 00:087
03:108 02:085 01:099 00:078 00:142 02:086 00:091 01:117 00:093 01:112
04:096 00:081 01:080 03:098 00:097 00:093 01:097 00:134 02:106 00:081
00:109 02:106 00:092 01:094 00:075 00:116 00:104 00:108 02:095 00:077
00:092 00:117 01:124 02:079 00:090 01:069 04:085 00:095 02:082 01:089
00:073 01:107 00:104 00:088 01:100 00:098 00:126 00:098 00:102 02:099
00:114 00:083 01:101 01:083 01:091 01:086 00:137 00:086 00:094 01:077
00:089 00:077 00:086 00:090 02:099 01:076 03:088 00:125 01:088 02:089
02:113 02:105 00:100 00:073 01:085 00:102 01:094 01:080 00:108 01:107
01:091 00:078 00:085 00:081 00:071 01:086 00:141 02:084 01:103 01:102
00:111 00:079 00:082 00:107 05:094 01:094 02:090 00:090 00:087 01:095
01:083 00:101 00:092 00:099 01:080 00:085 01:121 02:106 01:082 00:116
00:085 00:105 01:106 00:094 05:092 00:079 03:088 01:095 00:074 00:091
00:113 02:093 06:088 00:088 00:094 01:133 00:078 02:152 01:082 01:104
00:077 01:107 02:079 01:089 00:104 00:102 01:092 00:098 00:093 01:079
00:093 00:090 01:088 03:103 00:090 01:095 02:089 02:100 00:096 01:088
00:096 00:113 01:080 01:096 00:094 02:076 00:099 01:089 00:082 01:096
00:085 00:106 01:096 01:114 00:081 00:087 02:090 00:115 01:100 00:085
00:097 00:090 02:132 02:106 00:096 02:082 01:087 00:084 00:075 02:086
00:104 02:106 00:092 00:119 00:104 01:073 00:109 04:123 01:087 02:087
01:100 00:091 01:088 00:108 00:087 00:092 00:096 00:133 01:081 01:087
02:092 00:093 00:075 00:103 02:088 01:100 00:088 01:098 02:101 00:082
01:092 02:078 00:112 00:100 02:093 00:091 00:090 00:081 00:089 00:104
00:105 02:078 00:092 01:081 01:099 02:080 01:098 00:083 00:085 01:095
00:102 01:101 00:091 00:082 00:075 02:102 02:084 02:097 00:093 01:080
00:080 00:090 00:096 00:118 00:079 00:077 04:111 01:097 01:093 00:130
00:095 00:077 00:087 02:087 00:077 02:128 04:091 01:096 01:126 01:109
02:091 02:111 00:076 01:101 01:078 00:100 01:101 00:087 03:095 00:095
00:086 01:077 01:095 00:096 00:112 01:094 01:075 00:088 01:083 03:076
00:103 00:077 01:086 01:082 02:092 00:100 00:088 00:114 03:087 00:077
00:111 00:111 00:100 00:102 00:092 00:084 02:085 01:078 01:092 00:096
01:078 00:103 00:098 00:080 01:113 01:098 01:088 06:098 00:082 01:096
00:105 00:086 05:103 00:102 00:102 01:100 01:089 01:111 03:097 01:124
02:087 00:138 02:112 01:094 00:099 00:139 03:071 01:111 01:083 02:106
00:093 01:083 01:104 02:064 00:093 00:104 02:084 01:107 00:101 00:086
00:106 00:077 00:094 00:095 02:098 00:090 00:075 03:087 01:109 01:090
00:083 00:095 00:095 00:080 00:092 01:092 06:113 02:086 00:093 00:109
00:085 01:084 01:094 00:112 00:097 00:078 01:114 00:075 05:091 00:092
00:075 04:088 00:093 01:106 03:097 00:093 00:105 03:086 01:088 01:071
01:092 00:096 01:086 00:080 01:084 02:093 03:093 01:096 02:085 01:100
01:075 01:112 00:095 03:077 00:083 00:101 01:092 00:090 00:101 00:106
00:100 01:094 02:111 00:080 01:101 01:095 02:104 00:096 00:082 01:103
00:091 02:088 00:081 01:092 00:106 04:104 00:094 02:099 00:102 01:079
02:091 00:123 03:092 01:091 01:094 00:130 00:096 00:104 01:096 00:090
01:106 00:084 00:098 00:086 01:109 01:087 01:084 01:096 02:095 03:093
01:109 02:104 00:095 00:120 01:090 00:096 01:103 01:101 00:095 01:096
02:107 00:105 00:134 00:117 03:087 00:083 00:091 00:092 00:094 00:124
01:093 00:081 00:085 05:092 01:083 01:111 01:085 00:085 00:109 01:094
00:094 04:111 03:097 04:079 00:092 02:087 03:083 01:088 02:088 00:090
01:077 01:089 00:092 00:084 01:081 02:095 00:086 01:082 00:089 00:103
01:080 00:104 00:097 00:100 01:068 00:083 02:108 00:095 00:102 00:079
00:110 01:100 00:103 02:108 00:086 00:090 02:091 01:071 00:078 00:086
01:089 03:096 02:111 01:124 04:083 02:084 01:079 00:087 02:097 00:093
00:077 00:099 01:105 03:109 01:084 00:082 00:088 00:092 00:103 00:101
00:095 01:075 01:090 01:095 00:113 01:081 00:096 00:089 01:118 02:091
00:096 00:089 00:107 03:095 00:099 02:126 00:102 00:095 00:086 00:096
04:107 00:112 00:090 00:093 00:083 00:093 00:086 00:071 02:085 00:096
00:086 00:124 00:120 01:087 01:106 01:080 01:089 01:094 01:096 01:072
00:085 04:075 00:094 00:098 01:076 00:114 00:073 00:093 01:111 01:090
00:088 00:120 02:099 01:100 01:095 00:088 00:133 00:078 00:121 00:102
00:085 00:108 01:081 01:073 00:095 00:107 00:088 01:083 02:099 01:107
01:095 00:088 00:088 01:094 00:088 00:084 00:099 02:101 00:101 00:106
01:080 01:112 00:090 00:099 01:087 05:089 00:101 00:087 03:104 02:090
02:081 01:085 00:092 00:084 01:107 00:096 00:088 02:115 01:126 00:095
00:095 03:092 00:102 00:116 01:083 00:078 02:087 00:121 01:102 00:107
02:091 01:079 00:096 00:135 02:083 00:096 01:120 02:081 05:096 00:106
01:073 00:086 00:098 00:087 00:077 00:095 01:099 01:106 00:088 09:092
00:086 02:087 01:073 00:113 00:083 02:107 02:136 00:099 02:096 00:099
02:083 00:088 00:085 00:112 00:090 00:081 00:087 00:106 02:104 04:092
00:111 00:095 00:093 01:076 00:081 00:081 00:093 02:097 00:096 01:083
00:076 01:090 00:089 03:120 00:088 00:080 00:099 01:074 01:103 00:099
02:084 03:093 00:099 01:080 00:116 00:107 00:079 00:094 01:095 02:081
01:090 00:107 00:094 00:074 00:087 01:089 01:076 01:092 00:069 00:086
00:095 00:079 01:084 00:104 00:097 01:103 00:097 00:109 01:086 04:083
02:090 01:104 00:095 00:097 01:079 03:105 01:113 00:123 01:094 00:097
04:106 00:108 00:109 00:119 00:114 01:088 01:100 01:093 01:087 00:126
01:086 00:079 02:087 01:092 00:097 00:103 00:105 02:090 00:101 09:096
01:094 02:079 01:103 01:097 02:100 03:079 00:084 00:093 00:090 00:090
01:107 00:102 01:106 00:077 01:125 00:107 00:096 01:098 00:087 05:116
00:110 01:099 01:081 01:095 00:091 00:087 01:089 00:101 00:109 00:089
00:097 00:107 00:079 00:101 01:097 01:083 00:101 02:098 00:091 00:079
00:084 02:088 01:104 01:098 00:086 00:105 00:087 01:097 00:096 07:078
00:086 01:096 00:095 02:072 00:108 04:108 01:080 01:106 00:093 00:095
01:084 00:095 00:081 02:075 01:088 00:098 00:079 01:082 00:087 00:080
02:095 02:077 02:129 01:083 01:077 00:096 00:090 00:089 01:092 04:093
01:090 00:106 01:081 00:113 02:108 01:084 00:104 01:102 01:111 02:118
00:095 06:132 00:110 00:096 00:096 00:092 02:087 00:089 00:103 03:109
03:085 00:082 00:098 00:076 00:099 00:087 00:083 00:083 00:097 01:119
03:101 00:115 00:093 00:097 01:078 01:090 00:089 00:104 01:086 00:105
00:091 00:124 01:102 00:126 00:115 01:097 02:079 04:096 00:088 01:096
00:123 01:081 00:082 00:094 01:083 00:080 02:106 00:095 01:115 00:102
02:085 00:084 00:099 00:122 00:083 01:081 02:091 03:075 00:076 01:100
01:097 00:084 01:086 00:110 00:098 03:089 05:091 00:163 00:108 00:105
04:103 00:090 00:085 00:086 00:119 00:096 00:078 00:085 02:115 00:084
01:099 01:101 03:090 00:100 00:096 00:087 00:091 01:079 05:105 00:088
00:104 01:085 04:093 00:117 00:083 04:103 02:094 00:083 03:096 00:086
00:099 05:118 00:109 00:089 00:096 00:091 01:092 00:085 02:107 02:132
00:095 00:085 01:099 00:098 00:091 00:099 01:076 01:082 00:090 00:090
00:082 00:103 00:102 01:115 02:095 00:084 02:108 00:091 00:089 01:080
00:094 01:118 05:083 04:102 02:085 02:077 01:095 00:094 00:109 02:085
00:091 01:072 01:091 00:091 01:080 01:102 01:131 01:090 00:084 03:089
00:071 00:083 00:091 00:088 02:087 00:143 00:108 00:094 01:078 01:067
00:089 03:085 03:097 02:099 00:095 00:080 08:088 00:077 00:123 03:080
01:096 00:071 02:093 00:116 03:082 02:099 00:113 01:078 00:102 00:079
00:083 00:100 00:081 00:139 01:103 00:093 00:118 02:103 02:102 00:093
01:094 00:082 01:090 00:101 00:102 00:094 00:078 04:081 00:077 02:090
00:081 00:076 04:099 02:105 00:074 00:077 01:078 01:098 01:090 00:093
01:089 01:104 04:101 00:086 00:089 00:104 03:100 01:083 00:103 01:078
00:100 00:085 00:089 00:119 01:100 04:136 00:104 00:099 00:102 00:072
00:088 01:065 00:116 00:086 00:104 01:087 00:090 00:111 01:083 00:101
01:105 00:096 01:110 00:083 03:101 00:098 01:111 00:087 00:108 00:123
01:104 00:127 02:084 00:083 03:109 00:091 01:080 00:080 00:091 00:086
00:103 02:074 01:095 00:086 05:093 02:108 00:100 00:084 02:112 00:095
01:087 01:085 00:099 00:104 00:083 00:091 02:083 00:094 01:085 00:100
00:089 00:091 00:093 00:099 00:072 01:094 03:081 01:083 01:089 00:098
01:073 00:069 00:088 01:091 00:077 00:105 00:092 00:087 00:094 02:082
02:080 00:097 00:083 02:092 03:110 02:114 00:093 02:101 00:088 00:096
05:083 00:107 00:086 00:101 01:076 01:097 00:088 00:103 01:082 00:091
00:092 01:095 00:105 02:084 00:091 00:103 00:088 03:095 00:081 00:111
01:090 00:093 00:097 00:088 05:099 00:091 00:099 01:093 00:086 00:091
01:098 00:103 01:107 00:096 00:105 01:080 01:078 00:099 01:103 00:087
01:098 01:091 00:085 00:093 00:086 00:116 02:096 00:087 00:106 01:097
01:084 02:102 01:093 03:087 01:086 01:092 02:098 02:094 00:112 00:083
00:110 01:090 01:143 02:085 03:093 01:102 00:075 00:098 01:081 00:083
00:099 00:081 00:084 00:102 00:077 00:085 02:083 00:090 00:088 01:106
00:093 03:085 00:077 03:101 00:091 00:099 00:086 00:099 00:119 03:070
03:112 00:097 01:098 01:096 01:074 00:116 00:090 00:076 00:099 00:091
00:087 00:082 03:107 00:081 01:092 00:103 00:095 00:105 01:111 02:096
00:084 00:103 00:069 00:087 01:082 01:074 00:075 01:100 00:080 01:093
00:079 02:105 00:082 00:099 02:088 04:097 01:109 01:085 01:084 03:086
01:094 00:102 00:090 00:089 02:092 00:084 01:093 00:101 02:112 02:099
00:070 00:113 02:108 00:092 00:094 00:074 00:091 04:090 04:080 02:103
03:084 00:100 00:087 01:090 00:099 01:072 00:085 00:083 00:079 01:111
00:093 00:081 00:107 00:085 00:086 00:116 01:087 00:103 01:111 00:099
02:109 00:104 00:115 02:106 03:125 01:086 02:089 00:073 01:085 00:084
02:101 00:101 00:108 00:094 01:091 01:088 00:101 01:083 00:083 00:078
00:090 01:119 00:095 01:088 01:094 00:092 00:082 02:085 03:095 03:110
01:097 00:107 03:086 00:079 01:107 02:075 00:088 00:098 00:083 01:075
01:079 00:092 01:108 00:113 01:101 00:082 00:084 00:087 03:088 00:078
00:086 01:081 00:087 00:078 01:075 00:112 00:085 00:088 00:092 00:104
00:082 00:086 00:081 00:104 03:087 01:083 00:121 01:095 02:087 01:105
00:108 01:101 01:092 01:082 00:112 00:097 02:090 00:075 00:081 00:089
00:104 03:109 00:120 00:087 01:120 01:088 00:095 00:090 00:099 02:086
00:091 00:102 00:099 01:085 01:064 00:090 01:095 00:094 05:124 01:104
01:102 06:098 01:097 01:089 00:100 01:116 01:106 00:077 04:085 00:120
01:070 00:080 00:097 01:085 01:088 00:082 00:136 01:084 00:084 03:075
01:103 00:093 01:095 00:103 00:075 00:095 00:075 00:106 02:112 00:099
01:096 02:083 00:094 02:098 00:105 02:102 00:082 01:093 00:079 01:090
01:084 01:100 00:074 00:091 00:084 01:117 00:095 00:112 00:091 01:084
01:104 00:099 00:079 00:096 01:077 02:096 01:080 01:110 02:100 01:094
00:080 00:079 00:096 01:098 00:105 01:102 00:113 06:103 00:116 00:082
01:089 00:094 02:105 00:085 01:094 01:084 01:084 00:083 00:072 01:080
00:085 00:089 00:099 00:110 01:105 01:089 01:080 00:082 00:083 00:094
00:086 01:094 02:119 01:078 03:147 00:133 00:112 00:123 00:104 00:088
00:093 00:130 00:105 02:099 00:080 01:092 01:075 01:091 02:081 00:086
07:092 01:104 00:080 01:079 00:081 00:098 01:079 00:088 02:107 02:104
00:082 00:083 00:092 00:072 03:099 00:108 02:103 00:096 00:099 00:112
03:084 02:098 00:105 00:108 00:087 00:101 00:091 02:093 00:089 01:095
00:087 02:098 00:139 04:081 00:092 00:080 00:087 00:077 02:095 00:106
01:087 00:120 04:081 01:121 02:096 00:123 02:112 00:128 00:092 01:100
00:082 00:096 02:083 01:105 00:075 00:089 01:117 00:086 00:087 00:093
00:086 00:096 02:079 02:100 02:084 02:118 00:087 00:115 00:100 03:098
00:084 00:080 01:094 00:093 00:089 00:082 03:089 00:084 00:098 01:105
02:080 01:090 01:115 00:089 01:094 00:077 01:084 02:112 02:113 01:118
00:096 02:069 01:077 00:086 00:112 00:085 00:085 02:091 00:108 01:094
01:099 02:098 00:104 00:094 00:095 01:103 00:117 01:089 00:079 00:085
03:099 02:071 01:100 01:100 01:091 00:084 03:122 00:086 03:087 00:089
01:077 00:083 03:103 06:090 00:080 00:080 00:078 00:136 01:090 00:081
01:112 00:089 00:084 00:116 00:096 01:115 00:091 00:109 00:082 04:109
02:108 00:089 00:094 04:068 00:089 05:089 00:102 00:092 01:100 00:106
00:122 00:095 00:100 00:094 00:095 00:091 00:084 00:115 00:099 00:121
04:088 00:088 00:108 01:094 00:083 00:089 00:105 00:078 00:109 01:087
00:083 01:087 01:095 01:082 01:100 00:094 01:097 00:109 02:110 00:089
02:102 00:100 02:112 00:110 03:093 01:115 03:111 00:099 01:074 01:125
01:091 02:091 00:085 00:103 00:099 02:093 04:073 01:090 01:099 00:111
01:086 04:084 04:082 00:076 00:098 02:081 00:100 01:086 02:085 00:100
00:079 01:081 00:096 00:094 00:097 04:084 01:092 00:084 01:082 00:103
01:100 00:152 00:098 00:077 00:083 00:066 00:082 01:084 02:085 01:089
01:128 00:091 01:087 02:091 03:077 01:084 00:080 01:105 02:075 01:091
01:127 01:108 01:085 00:081 00:090 01:086 02:081 01:083 00:102 00:086
00:085 01:099 00:070 00:079 00:102 00:085 00:086 00:086 02:101 00:108
00:093 02:098 00:090 01:087 00:080 01:089 00:096 01:102 00:095 00:107
00:098 00:098 00:089 00:088 00:108 02:074 00:094 01:099 02:097 01:106
00:089 00:086 02:095 01:114 02:089 00:105 00:085 07:100 02:118 00:099
00:108 01:099 00:099 05:096 00:087 00:102 00:119 05:081 00:076 00:096
00:091 00:089 00:087 00:098 00:094 02:102 00:083 01:124 02:102 00:089
00:099 01:111 02:081 01:123 00:093 01:100 02:072 00:089 00:111 02:124
00:093 01:105 01:077 00:094 00:103 00:099 00:095 00:106 02:136 01:090
00:094 00:088 00:126 01:107 00:098 00:087 01:080 04:080 00:087 00:095
00:086 02:084 00:082 03:085 00:083 02:106 00:078 00:097 00:084 00:115
02:097 00:111 00:095 00:094 02:115 00:106 00:085 00:079 00:082 00:096
01:082 00:094 01:106 00:085 01:102 00:092 00:082 01:086 00:093 00:088
01:082 00:085 00:085 00:093 00:112 00:099 00:087 01:097 00:089 01:087
00:091 00:078 00:112 00:115 01:096 00:079 00:087 03:102 02:105 01:084
01:087 02:123 01:110 01:123 03:083 01:120 00:102 00:088 03:090 01:090
00:077 00:083 01:107 01:083 00:094 00:085 00:103 00:066 00:082 01:081
00:085 00:106 01:083 01:086 00:105 00:091 01:075 03:110 00:079 04:082
00:146 00:103 02:101 00:081 00:093 02:096 00:088 01:101 01:085 00:079
01:085 00:099 00:116 02:096 01:124 01:087 00:114 01:086 01:158 00:100
01:092 00:075 02:093 01:096 00:093 00:077 03:097 01:100 00:083 00:076
02:091 01:090 00:091 00:102 01:088 00:085 04:078 02:101 00:084 01:097
01:101 00:072 00:130 00:073 00:109 01:087 00:088 00:072 00:103 00:086
00:128 00:117 00:092 00:103 01:097 00:088 00:074 02:115 00:094 00:101
01:072 00:103 00:082 00:086 00:085 00:088 01:099 00:119 02:080 00:099
01:114 00:091 00:104 00:130 00:079 05:078 00:075 01:086 00:097 00:103
00:079 01:071 00:083 00:072 01:107 00:077 02:106 00:083 00:096 01:093
01:076 01:117 02:088 02:094 00:100 02:095 01:109 03:097 00:086 00:102
02:094 01:095 00:075 00:086 00:091 00:107 00:110 02:098 00:101 01:095
01:090 01:102 01:093 00:086 01:097 00:088 00:108 01:141 00:109 02:088
03:101 00:129 01:074 02:130 02:090 01:083 01:121 01:132 00:112 00:080
00:111 02:082 02:090 00:097 00:090 00:109 00:091 02:088 04:079 00:099
01:090 01:087 02:090 00:110 01:093 00:079 01:084 00:132 02:071 00:103
00:085 02:113 01:097 03:090 04:096 00:088 01:120 00:093 01:079 00:087
00:094 01:106 00:090 00:099 00:099 00:111 03:085 01:100 02:104 00:084
00:099 00:095 00:095 00:127 00:098 01:089 00:092 00:097 01:094 02:104
00:092 01:091 00:092 02:077 00:098 00:110 01:085 04:112 00:094 00:092
01:093 00:077 06:077 00:084 01:089 01:120 02:095 02:094 00:090 01:098
00:082 01:095 03:081 01:097 03:085 00:112 03:083 01:075 02:090 01:076
01:101 02:105 00:089 00:076 02:085 00:085 00:100 00:082 00:086 00:092
03:086 01:088 00:086 01:090 00:091 00:082 01:082 01:097 00:075 02:081
00:082 00:094 01:109 00:107 02:107 00:112 00:102 00:083 00:085 00:092
00:090 00:096 00:075 00:128 01:084 01:094 01:077 00:101 00:090 00:106
01:113 00:118 00:100 00:103 02:116 00:098 01:116 00:093 01:086 02:116
01:081 01:091 00:096 00:086 00:123 00:081 00:091 00:083 00:096 00:076
00:087 02:096 01:105 01:086 02:094 01:083 03:080 00:084 00:080 00:095
01:095 00:076 01:082 00:084 01:131 01:106 01:114 00:083 00:100 00:110
00:092 00:089 00:093 00:095 00:095 01:084 01:069 00:081 00:086 00:081
00:092 03:086 00:069 01:113 02:110 00:082 00:085 00:092 00:111 00:092
00:079 00:087 00:084 00:110 00:098 00:087 01:103 00:101 00:094 00:094
01:097 00:075 01:084 00:087 00:092 03:092 01:120 00:095 01:087 00:077
03:084 00:066 00:094 00:092 00:115 01:128 00:099 02:099 00:087 02:086
02:089 00:080 00:084 00:108 03:107 01:078 00:096 01:082 00:084 00:116
00:087 00:076 00:091 00:077 01:103 00:094 02:108 00:111 00:111 01:082
01:095 00:074 00:079 01:081 00:077 02:093 00:081 00:104 01:092 02:078
01:080 02:106 00:089 01:084 02:102 00:092 01:098 02:100 02:079 01:111
00:117 00:094 00:111 00:095 00:082 00:108 00:079 00:081 01:101 01:076
01:116 05:125 00:086 01:101 00:101 00:080 00:080 00:089 00:083 02:096
00:076 00:108 03:120 04:083 01:091 00:127 01:074 00:107 00:093 00:091
00:079 04:107 00:094 00:080 00:093 00:092 08:114 00:101 00:082 00:084
01:080 05:073 00:084 03:082 01:105 01:118 01:097 00:081 00:088 00:089
01:083 01:100 00:084 01:092 00:095 06:078 00:090 01:093 02:081 00:087
01:121 00:079 01:094 00:087 00:098 01:099 01:086 01:111 02:120 00:093
00:121 03:103 00:088 00:100 00:115 00:081 02:101 01:082 01:085 01:096
01:083 01:088 00:099 01:084 01:115 00:081 02:105 00:110 00:102 02:133
00:100 02:093 00:098 00:085 01:088 00:092 01:089 00:076 00:084 02:080
00:094 00:078 00:077 00:095 01:104 00:076 01:091 03:098 00:083 04:090
00:107 00:117 00:083 00:096 00:091 00:081 00:094 01:119 00:090 00:079
00:080 00:089 01:081 00:086 00:083 00:091 03:098 00:092 00:083 00:095
02:097 00:095 01:090 01:091 01:087 01:094 01:089 00:104 01:113 00:131
02:084 02:078 00:100 00:089 00:082 00:104 00:088 00:095 00:072 00:108
00:091 00:081 04:103 02:079 00:087 00:125 00:087 01:082 00:132 00:086
00:090 00:088 00:086 00:085 01:078 00:086 00:082 04:074 00:086 00:067
00:114 00:084 00:090 00:086 00:095 00:100 00:076 00:091 00:081 00:090
00:090 02:078 00:083 02:082 00:086 01:089 00:108 04:094 00:081 04:108
00:078 05:087 01:095 01:092 00:100 04:092 00:098 00:103 00:091 02:084
00:109 03:106 00:086 00:089 00:099 00:099 00:128 00:100 00:095 00:095
07:076 05:125 00:096 00:096 00:083 01:078 01:088 00:114 02:090 00:105
00:085 00:090 04:092 01:070 00:102 00:085 04:094 01:090 00:082 02:091
00:088 00:089 01:080 00:104 01:077 00:089 00:076 02:080 00:122 00:111
02:089 00:087 01:110 00:087 00:110 01:099 01:099 00:072 01:096 01:089
00:083 00:073 00:097 00:092 00:101 00:090 00:081 00:101 01:087 00:080
00:082 01:115 00:075 00:093 00:094 01:077 00:090 00:087 00:084 02:096
00:085 00:094 02:100 00:120 06:125 00:092 00:099 00:079 01:101 00:088
01:090 00:092 00:084 00:137 00:078 00:103 00:098 02:076 00:110 00:080
00:098 01:083 03:098 00:085 00:075 00:096 00:081 01:104 00:072 00:107
00:087 00:081 00:123 00:071 00:098 00:100 00:109 00:102 01:090 00:088
02:078 01:083 00:095 01:111 06:092 00:077 00:103 02:105 00:095 02:083
00:091 00:116 00:103 00:089 01:072 03:090 02:103 00:089 00:090 02:069
00:084 00:101 00:095 01:094 01:080 02:076 00:089 02:087 00:089 01:101
00:087 00:090 01:086 02:076 00:080 00:077 00:087 00:082 01:095 00:090
04:084 03:088 00:093 00:079 03:084 00:099 01:105 00:091 02:087 00:084
00:086 00:084 01:102 01:106 01:091 00:087 01:081 00:077 00:112 00:106
01:094 01:093 00:074 00:080 00:101 01:106 01:072 05:146 00:093 00:079
02:087 00:076 01:096 00:062 00:089 00:100 04:101 00:079 00:110 00:131
00:099 00:091 00:076 02:089 00:107 01:079 01:084 00:119 00:078 01:087
01:088 00:104 00:090 00:089 00:073 00:086 03:098 02:079 00:084 00:077
02:103 01:105 00:078 00:090 00:083 00:081 00:083 00:097 02:079 00:088
00:092 01:090 03:083 00:091 00:091 01:077 00:097 00:106 03:086 00:087
00:095 01:098 02:108 01:082 02:102 00:089 01:082 02:101 00:112 00:092
02:086 00:081 01:095 01:097 00:099 02:076 00:088 00:088 00:075 02:110
00:090 00:080 01:089 03:091 00:093 02:075 02:081 04:092 00:106 00:083
02:110 01:105 00:080 03:078 01:096 00:087 02:132 00:099 01:088 01:078
01:115 00:110 00:092 06:072 02:102 00:087 03:131 00:097 01:082 02:103
00:086 00:107 01:097 00:103 01:081 01:081 01:099 01:078 02:103 01:123
00:105 02:078 01:097 01:081 01:105 01:071 01:089 00:111 01:084 07:080
01:090 00:082 01:116 00:089 00:096 02:115 00:094 00:096 05:116 02:071
00:097 00:089 00:080 00:110 00:092 00:125 01:131 01:085 00:079 02:084
00:077 02:087 01:120 00:096 02:087 03:091 00:090 01:085 00:094 00:089
00:090 00:109 01:078 04:084 03:083 00:077 00:083 02:098 02:082 02:099
01:081 00:091 00:094 02:089 00:138 02:105 02:084 02:096 00:073 01:089
01:080 00:087 01:087 00:091 00:080 01:084 01:087 00:080 00:080 00:090
03:094 01:114 00:099 01:084 01:093 01:082 00:088 00:093 00:085 00:095
01:086 00:090 00:086 02:081 03:097 00:081 00:083 00:094 01:078 00:081
00:081 00:116 03:097 00:093 01:128 01:094 00:095 00:064 01:113 01:089
01:104 02:098 03:084 00:080 01:093 02:093 00:097 00:110 00:081 02:101
01:109 01:071 00:091 00:096 00:110 00:089 02:082 01:076 02:092 00:091
00:088 00:081 01:078 00:109 00:076 02:106 00:082 00:096 00:102 01:093
00:111 01:075 01:089 01:099 00:092 00:095 02:134 00:076 00:078 00:085
01:087 02:112 01:115 01:080 04:112 02:093 01:089 04:102 00:086 00:083
01:081 02:089 00:117 01:070 01:094 01:104 01:097 00:108 00:079 03:077
00:082 02:091 01:087 00:092 01:077 00:083 00:094 01:090 02:111 02:087
00:115 04:113 00:075 00:100 00:089 00:090 01:107 00:092 01:083 00:075
01:100 00:109 03:084 01:081 01:117 01:080 00:085 00:097 00:111 02:118
01:093 02:079 02:089 00:079 00:079 02:112 00:104 00:107 00:099 01:105
00:109 00:081 00:080 02:089 00:101 04:094 00:103 01:077 00:124 00:108
04:098 01:093 00:091 00:088 01:141 00:083 00:082 00:083 00:088 01:089
00:094 00:088 01:091 00:095 02:100 02:084 00:119 01:090 00:093 02:082
01:084 00:126 00:104 00:095 04:087 00:096 00:085 01:112 02:114 00:083
00:096 01:076 02:086 00:117 00:101 00:091 01:099 00:090 00:086 00:080
00:108 00:080 01:093 00:083 00:080 01:075 02:080 00:084 00:100 00:089
02:077 00:084 00:100 02:095 00:092 00:139 00:091 01:095 00:109 01:090
00:093 00:077 02:113 00:086 02:088 01:086 00:103 01:093 00:121 00:074
03:084 00:076 00:100 01:091 01:097 01:096 05:097 03:089 02:077 01:083
01:091 00:085 00:123 00:094 01:092 00:086 00:111 05:077 01:086 00:088
00:079 02:100 00:104 00:082 01:096 01:104 02:105 01:095 00:093 00:088
00:079 01:080 01:119 00:086 00:087 01:089 01:088 01:090 02:096 00:083
00:094 00:082 02:086 00:089 00:090 00:073 00:076 00:108 02:089 00:087
00:105 00:103 00:083 00:088 01:087 03:088 00:080 02:099 01:100 02:096
00:095 00:113 00:097 00:092 01:086 01:080 02:089 00:117 01:089 01:103
03:078 00:111 01:126 02:079 00:065 02:124 01:104 00:076 00:080 02:085
00:077 00:099 00:092 01:104 00:093 03:144 01:086 02:082 03:080 01:104
00:073 01:092 00:086 00:124 00:109 00:100 08:083 01:100 00:091 01:083
00:086 00:114 00:081 01:078 00:098 00:073 00:088 00:118 01:068 00:088
01:085 00:085 00:079 01:088 00:102 00:125 00:088 01:133 00:087 00:132
00:096 00:128 00:090 00:095 00:098 01:102 00:104 02:086 00:110 00:103
00:097 01:094 01:082 00:139 00:089 01:089 00:100 05:080 03:090 01:101
00:079 01:101 01:080 00:081 00:081 00:076 01:091 02:100 00:086 00:119
00:113 01:096 02:086 01:094 00:117 00:087 00:094 00:103 00:087 00:101
03:078 00:088 02:099 00:083 01:079 00:085 02:091 00:087 01:087 01:087
00:093 03:084 00:100 00:087 00:100 03:108 01:106 00:137 00:090 02:091
01:073 00:091 05:085 00:101 00:107 01:091 00:109 00:076 02:085 01:131
01:087 02:119 00:078 00:095 00:098 00:080 00:099 00:098 02:104 04:096
01:081 02:098 01:087 00:095 00:100 00:138 00:087 00:081 02:091 00:126
00:091 00:088 04:105 00:103 00:097 03:123 00:095 00:088 01:094 00:114
00:123 00:100 00:100 02:077 00:119 00:091 00:077 00:079 01:103 07:093
02:095 00:087 00:105 01:091 00:091 03:130 01:090 01:101 04:078 01:084
01:082 01:093 03:090 02:100 01:099 00:112 00:093 02:084 00:083 01:083
00:087 00:071 03:106 00:092 04:099 00:083 01:086 02:111 04:086 03:121
01:085 02:100 00:079 02:096 01:090 00:107 00:101 01:095 00:115 00:089
03:097 02:089 01:084 00:084 01:100 01:084 01:075 00:088 01:085 03:144
00:090 00:091 00:088 03:094 00:098 02:090 01:079 00:093 00:105 00:086
00:107 00:086 00:083 01:084 03:089 01:093 03:099 01:098 00:105 00:096
01:112 00:075 00:136 00:083 00:108 01:102 00:089 00:078 00:125 01:085
00:081 00:096 00:091 01:097 02:109 01:082 00:102 02:093 02:094 01:098
01:090 00:078 04:090 01:093 00:085 01:085 00:094 00:113 00:091 01:100
00:106 00:094 00:091 00:100 00:085 03:098 03:126 01:148 00:081 01:095
01:098 01:098 01:077 00:091 00:094 01:088 00:089 02:114 00:083 00:088
00:104 00:103 00:118 00:093 00:119 00:117 01:093 00:099 01:119 01:098
01:120 01:077 00:079 01:090 00:115 00:091 01:088 00:099 01:099 00:125
00:087 01:104 02:098 03:088 01:110 01:103 00:103 01:102 00:088 00:097
01:087 03:076 00:083 02:113 01:110 04:113 02:109 00:087 00:115 00:105
00:096 04:082 00:093 00:089 00:111 00:094 01:119 00:076 00:095 00:084
00:095 00:119 00:080 03:072 05:123 01:085 01:082 00:101 00:139 00:106
00:093 00:081 00:077 06:084 00:099 02:100 00:090 00:101 00:107 00:097
05:081 04:098 00:096 00:083 00:091 02:100 01:099 04:109 01:104 00:085
00:086 00:095 01:084 02:131 00:114 05:105 01:075 00:112 01:085 00:110
02:084 04:079 00:112 00:107 00:121 00:080 02:084 00:093 00:098 00:089
01:084 00:084 02:099 00:112 03:080 00:104 02:093 00:090 00:091 02:089
01:086 01:097 01:148 00:097 00:079 00:100 00:100 01:103 00:100 01:128
00:082 00:107 00:123 00:081 00:071 01:092 00:113 00:095 02:089 00:108
00:085 01:088 00:080 04:099 00:115 00:091 00:077 00:086 00:111 02:102
02:095 00:099 00:076 04:093 01:090 02:085 00:102 01:115 00:101 00:099
01:147 00:078 00:088 00:107 00:122 01:103 03:121 01:093 00:100 00:104
01:093 00:096 00:086 00:082 00:086 01:107 00:093 00:105 01:115 00:090
00:095 02:126 01:101 00:087 03:083 00:115 00:113 04:085 01:093 00:091
00:084 00:078 00:101 02:097 00:081 03:091 01:090 00:099 01:086 02:093
01:095 00:070 01:092 04:086 00:094 01:089 00:104 03:078 03:085 01:092
00:109 00:099 00:093 00:095 00:077 00:092 00:095 04:092 03:088 00:098
01:091 00:085 00:087 00:081 00:090 02:088 01:113 00:086 00:095 00:139
01:085 01:087 00:076 01:103 01:088 00:111 01:098 00:091 02:114 00:081
00:099 00:157 00:082 00:097 00:114 00:084 00:100 00:100 05:086 00:101
02:074 00:109 00:092 01:115 00:075 01:084 01:098 03:095 00:116 00:097
00:082 01:095 00:083 01:096 00:122 01:115 00:095 00:106 01:092 00:070
00:076 02:084 01:097 00:077 00:119 02:121 00:092 00:089 03:110 00:083
00:104 00:081 00:090 01:082 02:078 00:076 00:091 01:092 01:091 01:095
01:092 00:074 01:111 00:111 01:110 04:102 00:092 06:114 00:091 00:112
00:081 00:116 00:085 00:092 01:088 00:077 00:091 01:075 00:090 00:085
00:104 00:112 00:087 02:105 00:081 00:125 00:086 02:094 02:084 00:094
02:082 00:101 00:088 00:111 01:085 00:090 00:073 02:098 00:116 00:090
00:121 04:092 00:101 00:074 00:095 01:072 01:095 00:094 00:091 02:111
01:085 00:097 00:096 00:093 00:084 02:098 02:107 00:095 00:086 00:087
00:099 01:097 00:093 00:112 00:091 01:087 00:093 01:096 00:102 00:087
01:083 01:093 01:132 00:094 00:074 04:090 01:082 00:091 01:084 03:097
00:094 03:090 00:085 00:088 02:088 02:114 02:077 01:080 00:102 00:084
01:080 01:090 02:088 01:092 02:093 00:109 00:088 02:088 00:087 01:082
00:086 01:098 00:103 04:112 00:079 00:090 00:083 02:084 00:089 00:092
00:084 00:089 00:107 00:103 01:090 00:093 00:105 02:079 00:089 00:100
00:084 02:088 01:111 02:084 00:128 00:073 00:095 00:087 00:109 00:103
01:079 01:094 01:079 00:100 00:093 00:080 01:093 01:083 01:104 00:136
00:072 00:085 03:083 00:123 00:095 00:086 00:091 02:078 03:079 00:090
00:084 02:087 02:102 04:094 00:099 02:085 00:094 00:103 00:080 01:105
00:082 01:068 01:100 01:073 01:090 01:104 03:085 02:097 00:096 02:091
03:087 00:106 00:106 00:095 00:081 00:069 01:084 00:112 00:093 00:076
00:097 01:093 00:085 00:087 00:082 00:096 00:107 00:085 04:090 00:083
01:107 00:105 00:089 00:099 00:115 00:118 00:084 00:102 00:101 00:084
00:090 01:100 01:076 00:126 00:116 00:088 00:107 02:070 00:113 00:088
00:077 01:092 00:086 01:090 02:098 00:084 00:092 02:088 01:087 00:095
00:110 00:095 01:087 00:097 01:087 00:097 01:087 01:092 00:081 03:090
00:093 02:105 00:097 01:100 00:084 04:094 01:079 02:090 00:105 00:097
00:094 01:087 00:099 03:081 00:080 00:084 00:099 01:121 02:094 02:087
00:108 00:133 04:109 00:088 00:079 00:097 00:073 01:089 00:081 01:106
01:072 00:088 01:080 00:116 01:086 00:118 00:076 00:089 00:084 02:075
00:115 00:106 00:081 00:108 01:087 01:089 00:095 01:086 00:101 04:101
02:098 00:079 00:089 01:084 00:093 00:117 01:116 01:105 00:106 04:119
02:102 00:086 06:097 01:080 00:087 01:098 00:091 01:092 00:104 02:089
00:088 01:115 01:078 00:100 00:094 01:111 01:109 01:083 00:086 00:069
00:068 04:080 00:090 02:109 00:089 05:076 00:080 02:075 01:089 00:092
00:113 00:071 01:089 01:091 00:082 00:115 00:074 00:124 00:103 01:099
00:125 04:081 00:091 00:087 00:092 00:088 01:084 01:099 00:112 02:099
00:100 01:095 01:136 01:084 02:097 00:093 00:090 00:083 00:079 01:097
00:082 00:102 01:089 00:084 02:082 00:094 02:088 02:091 00:101 00:093
01:075 00:100 00:095 02:097 00:096 01:087 02:087 00:077 00:108 00:090
00:086 01:089 00:077 00:102 03:079 04:079 00:087 00:088 00:087 01:086
00:099 00:095 01:107 00:081 00:086 00:101 00:108 01:130 00:086 01:104
00:105 00:102 02:109 00:098 01:092 01:075 01:099 00:108 00:101 00:091
01:086 00:092 01:099 00:096 00:079 00:090 00:094 01:099 03:095 00:104
01:081 00:101 00:081 00:109 00:082 01:122 00:085 01:078 00:090 00:084
08:113 00:106 03:101 00:094 02:078 02:097 00:072 00:081 02:106 00:094
00:082 00:090 00:094 00:094 01:087 03:086 00:095 00:120 00:123 01:116
00:096 03:113 01:092 02:083 00:083 01:113 00:084 02:096 01:094 00:114
00:107 02:079 00:076 00:109 00:113 01:109 00:085 00:089 02:106 00:093
00:098 04:118 00:090 01:101 00:087 02:100 00:115 00:092 00:109 01:086
01:111 00:090 02:101 00:095 01:095 01:072 01:093 01:088 02:075 00:093
01:130 00:093 00:090 02:091 00:087 04:077 01:108 01:075 00:099 00:082
00:090 00:102 01:102 01:104 06:078 02:101 01:076 00:070 00:089 00:095
00:088 01:076 03:082 01:108 00:103 10:075 00:096 00:085 00:090 00:086
01:083 00:087 00:094 01:083 00:105 01:131 02:073 01:102 00:094 00:082
00:096 01:098 01:107 00:101 05:121 00:078 02:094 01:104 01:095 05:098
00:093 00:099 02:105 02:095 02:095 00:081 00:086 02:077 00:082 01:114
01:087 04:088 00:093 00:083 00:089 01:072 01:086 00:086 00:094 00:082
00:106 01:079 01:096 00:090 00:111 02:080 00:092 02:073 00:074 00:108
01:094 00:077 00:089 02:085 01:097 06:077 01:108 01:078 03:085 00:092
01:108 01:076 01:108 00:124 00:114 00:102 00:100 01:092 01:078 00:095
00:079 00:112 03:095 01:096 00:086 02:123 00:098 00:093 03:120 00:103
02:085 00:092 00:080 00:110 01:092 01:090 01:098 00:125 01:076 05:084
00:109 00:086 00:115 02:092 02:093 03:089 00:078 00:093 00:089 05:081
00:084 06:103 01:101 01:148 00:083 00:097 01:091 01:107 00:092 01:094
00:095 01:108 01:080 00:112 00:083 00:093 00:100 00:096 02:080 00:089
01:116 05:087 02:083 02:088 00:126 01:085 00:076 01:096 01:108 00:084
00:105 01:084 00:106 01:099 01:081 04:092 00:101 01:091 01:075 00:095
01:083 00:103 03:104 00:116 03:118 00:089 01:088 01:088 02:086 00:097
02:107 00:093 00:106 00:096 00:108 00:100 00:104 00:100 00:078 00:094
00:086 00:095 01:104 00:075 00:084 00:101 01:082 01:107 02:091 01:098
04:077 05:096 00:103 00:079 00:101 01:105 02:120 00:092 00:122 00:101
01:094 00:096 00:094 01:103 01:079 02:088 00:077 00:076 00:097 02:097
01:092 02:097 00:091 02:085 01:120 02:098 01:111 01:085 01:077 04:076
00:077 00:122 01:091 00:105 00:082 01:103 01:071 01:088 00:090 01:095
00:097 01:102 00:078 01:094 01:092 00:075 00:094 00:090 00:091 00:089
00:109 00:096 00:101 02:098 00:088 00:091 00:115 00:080 00:099 01:092
01:091 01:082 00:088 00:086 00:091 00:094 00:094 02:097 01:092 00:082
00:095 00:109 00:085 00:094 03:148 00:088 00:102 07:086 01:113 05:091
02:110 03:106 00:095 02:121 00:088 00:089 00:098 03:108 01:090 00:093
01:079 04:108 00:100 00:103 00:096 00:089 01:081 00:101 01:093 00:092
02:097 00:089 00:080 00:090 00:121 00:097 00:100 02:094 01:080 02:086
00:100 00:105 00:104 00:083 00:121 01:074 03:100 01:085 02:102 00:090
01:083 00:098 00:099 00:083 00:088 00:084 00:107 00:082 00:099 00:089
00:092 00:082 01:092 00:079 00:105 01:073 00:097 00:085 01:104 03:069
01:116 02:103 00:105 00:103 01:150 01:077 00:120 02:092 04:099 00:092
00:108 00:102 00:084 00:099 00:082 00:094 00:093 00:102 00:091 00:093
02:090 00:105 00:083 00:087 01:083 02:105 02:080 00:075 01:100 01:085
03:096 02:082 01:108 00:118 07:132 00:090 02:076 00:090 02:091 00:088
00:086 00:072 00:087 00:083 02:084 00:106 02:085 00:098 00:095 00:075
00:096 03:119 00:087 00:106 03:093 01:124 00:096 00:092 02:097 00:082
00:090 00:075 01:095 02:077 01:097 01:095 00:111 00:083 00:107 01:089
01:088 00:094 00:081 00:082 00:104 00:100 00:101 01:128 00:105 00:093
01:097 01:097 02:085 03:108 00:073 00:108 00:079 00:092 00:080 00:088
00:104 02:096 00:093 01:088 00:105 01:093 00:097 02:087 00:079 00:073
00:092 01:098 00:091 01:099 01:076 00:092 02:113 00:104 00:086 00:081
02:090 00:087 00:090 00:089 04:091 00:086 01:103 02:082 02:090 00:088
00:081 00:077 00:083 00:108 00:109 00:078 00:087 00:083 00:113 00:114
01:086 00:109 00:088 01:092 00:078 00:082 00:114 00:116 01:101 00:073
03:101 01:110 00:090 01:090 00:089 00:085 01:080 00:107 01:081 00:089
00:082 01:080 00:078 04:086 00:075 00:114 02:086 02:108 00:111 00:100
00:089 01:097 04:109 00:094 00:098 00:097 00:109 01:106 01:091 01:084
01:101 01:078 01:088 04:089 01:087 00:084 01:080 01:116 00:095 00:101
03:088 00:091 01:086 03:112 00:085 00:100 00:094 00:101 00:121 00:099
01:099 01:084 00:081 00:081 00:093 00:103 02:093 02:091 02:081 00:090
00:083 00:107 00:097 00:112 01:090 02:093 04:077 02:086 02:096 01:093
03:085 00:074 00:088 00:072 01:100 01:092 03:093 02:093 01:099 00:086
00:081 01:094 00:077 01:103 00:083 00:082 00:104 03:088 06:093 02:112
00:090 00:080 01:105 00:105 00:085 01:093 00:062 00:093 01:075 00:117
01:110 01:091 01:078 03:098 00:082 00:096 01:102 01:091 00:096 00:121
00:090 05:091 00:098 00:088 00:087 01:081 00:101 00:105 01:109 07:096
03:120 00:102 02:106 01:108 00:076 00:079 00:100 00:089 00:087 00:079
01:096 00:075 00:080 04:090 00:090 00:087 01:084 00:099 00:105 01:106
00:107 00:092 02:086 01:077 02:089 00:080 02:088 00:103 01:088 02:101
00:086 01:078 01:074 00:107 03:066 00:076 01:087 00:100 00:099 01:076
00:087 00:087 00:088 00:087 04:118 00:103 03:100 00:088 01:085 00:069
00:105 00:085 01:085 01:074 01:081 00:089 01:102 01:101 00:091 00:115
00:081 01:085 00:093 01:097 00:089 00:093 00:091 01:085 00:088
