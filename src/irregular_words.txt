// Common words that the spelling rules would get wrong.
a = AH, the = DH AH, of = AH V, to = T UW, do = D UW, does = D AH Z, done = D AH N
doing = D UW IH NG, you = Y UW, who = HH UW, whom = HH UW M, whose = HH UW Z, two = T UW
one = W AH N, once = W AH N S, none = N AH N, are = AA R, were = W ER, was = W AH Z, what = W AH T
have = HH AE V, having = HH AE V IH NG, give = G IH V, live = L IH V, gone = G AO N, said = S EH D
says = S EH Z, been = B IH N, there = DH EH R, their = DH EH R, where = W EH R, they = DH EY
this = DH IH S, that = DH AE T, these = DH IY Z, those = DH OW Z, them = DH EH M, then = DH EH N
than = DH AE N, though = DH OW, through = TH R UW, enough = IH N AH F, rough = R AH F
tough = T AH F, cough = K AO F, laugh = L AE F, laughed = L AE F T, laughing = L AE F IH NG
from = F R AH M, front = F R AH N T, put = P UH T, move = M UW V, prove = P R UW V, lose = L UW Z
shoe = SH UW, shoes = SH UW Z, eye = AY, eyes = AY Z, bye = B AY, goodbye = G UH D B AY
yes = Y EH S, yeah = Y AE, ok = OW K EY, okay = OW K EY, ah = AA, how = HH AW, now = N AW
cow = K AW, wow = W AW, own = OW N, only = OW N L IY, both = B OW TH, people = P IY P AH L
woman = W UH M AH N, women = W IH M AH N, friend = F R EH N D, friends = F R EH N D Z
again = AH G EH N, great = G R EY T, break = B R EY K, breakfast = B R EH K F AH S T
heart = HH AA R T, bear = B EH R, wear = W EH R, pear = P EH R, four = F AO R, water = W AO T ER
father = F AA DH ER, money = M AH N IY, month = M AH N TH, busy = B IH Z IY, build = B IH L D
sure = SH UH R, sugar = SH UH G ER, answer = AE N S ER, island = AY L AH N D, idea = AY D IY AH
every = EH V R IY, everyone = EH V R IY W AH N, everything = EH V R IY TH IH NG
someone = S AH M W AH N, something = S AH M TH IH NG, sometimes = S AH M T AY M Z
anyone = EH N IY W AH N, nothing = N AH TH IH NG, maybe = M EY B IY, today = T AH D EY
into = IH N T UW, because = B IH K AH Z, pretty = P R IH T IY, minute = M IH N AH T
hello = HH EH L OW, young = Y AH NG, touch = T AH CH, country = K AH N T R IY, key = K IY
science = S AY AH N S, climb = K L AY M, comb = K OW M, corps = K AO R, coup = K UW

// Contractions that change their first word.
don't = D OW N T, won't = W OW N T, can't = K AE N T

// Abbreviations and noises.
mr = M IH S T ER, mrs = M IH S IH Z, ms = M IH Z, dr = D AA K T ER, pm = P IY EH M
etc = EH T S EH T ER AH, hm = HH M, hmm = HH M, mm = M, mmm = M, sh = SH, shh = SH, psst = P S T
