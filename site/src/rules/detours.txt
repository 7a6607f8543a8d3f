80 STAGE GASP PLOT
149 APPLE USER
224 PIG GASP AGED HELD HIGH
556 FLAT FINAL ACTOR
587 THING NET AHEAD CRATE
651 IDEA GROAN DIG GEL
708 NOON LABOR ONE TALENT
960 GANG GRAND DEPTH
985 NODE TREND STAY
1351 FILM FEEL MINUTE
1720 SWORD LED LAYER
2826 AIM MAY AROMA AID DEAR
2852 SEAM AIM WIDEN
2890 SKI LESS LABEL ROOM TEMPLE
2995 HEAP EACH RIDER DIME
3034 TRACE RICE ARCTIC REMAIN
3168 TORN FOND DRIFT FROST SHOT
3874 ONTO STABLE SMALL ARM
4074 HIDE HIKE ROAD MIND
4192 CLOSE EPIC
4423 SWEET TEMPLE PEST TRIAL
4498 PATCH PEA CAMEL ELSE
4942 ONTO EATEN NEST WREN SPADE
5456 MOON POEM LISTEN
5570 BEAN STATE BAR YARN FLOAT
5725 TALENT LOSS MORAL
6125 SCAN SLY FILL ROBE
6736 SANK SACK BAN FAIR
6877 MET MERIT ORB THAN
6911 TRIED TEMPO RID MILE
7134 GAP APE DEED PAD ILL DEAL SLAP SWAP
7261 LOSE FALL TAKEN
8023 DISH SHIELD BLOB AROMA
8301 DATE DEBT BAD GRAIN
8498 SAT STATE ATE SAKE PET NODE ECHO
8698 CORN TENOR STRONG SAINT
8733 SOB SHORE LET TINY
8820 CASE REACH REACT ARE THAT
9567 LABEL NEON RUMOR
9778 ANT ATE OAT OFF EAT STAND
9825 TIED TIMER LEMON
