// How English letters sound. In `before[letters]after = SOUNDS`, the letters in brackets make those
// sounds if what's around them fits. The first rule that fits is used, so each letter ends with a
// rule that always does. Around the brackets, a small letter stands for itself, and:
//   V  a vowel, or y      C  a consonant      F  e, i or y      #  the start or end of the word
//   ^  no vowel comes earlier      ~  some vowel comes earlier
//   E  a suffix such as -e, -ed or -ing, which finishes the word

[augh] = AO, [air] = EH R, [ai] = EY, [ay] = EY, [au] = AO, #[a]wV = AH, [aw] = AO
#[a]ny = EH, m[a]ny = EH, w[ar] = AO R, qu[ar] = AO R, [ar]E = EH R, [arr] = EH R
#[a]rV = AH, [ar]V = EH R, ~[ar]# = ER, [ar] = AA R
[al]k = AO, [al]m# = AA, [al]f = AE, ^[a]ll = AO, ^[a]lt = AO, #[a]lC = AO, ~[a]l# = AH
~[a]lly = AH, ^[a]ble = EY, ~[a]ble = AH, [a]tion = EY, [a]ngE = EY, [a]stE = EY, ~[a]ge# = IH
[a]x = AE, [a]CE = EY, w[a]t = AA, w[a]s = AA, w[a]n = AA, #[a]CV = AH, ~[a]# = AH, [a]# = AA, [a] = AE

m[b]# = , m[b]s# = , m[b]ed# = , m[b]ing = , de[b]t = , dou[b]t = , su[b]tl = , [bb] = B, [b] = B

s[ch] = K, [ch]r = K, [ch]n = K, [ch] = CH, [ck] = K, [cc]F = K S, [cc] = K, ~[ci]V = SH
s[c]F = , [c]F = S, [c] = K

[dg] = JH, [dd] = D, [d] = D

[eau] = Y UW, [eigh] = EY, [ear]C = ER, [ear] = IH R, [eer] = IH R, [ee] = IY
h[ea]d = EH, br[ea]d = EH, [ea]dy = EH, [ea]th = EH, [ea]lth = EH, [ea]sur = EH, [ea] = IY
[ei] = IY, ~[ey] = IY, [ey] = EY, [ew] = UW, [eu] = UW
^[e]# = IY, [e]# = , ~t[ed]# = IH D, ~d[ed]# = IH D, ~p[ed]# = T, ~k[ed]# = T, ~[ed]# = D
~s[es]# = IH Z, ~z[es]# = IH Z, ~x[es]# = IH Z, ~c[es]# = IH Z, ~g[es]# = IH Z
~ch[es]# = IH Z, ~sh[es]# = IH Z, ~[es]# = Z, ~[e]ly# = , ~[e]ful = , ~[e]ment = , ~[e]less =
^[er]e# = IH R, [err] = EH R, ^[er]V = EH R, [er] = ER, [e]Ce# = IY
#b[e]CV = IH, #r[e]CV = IH, #d[e]CV = IH, ~[e]n# = AH, ~[e]l# = AH, [e] = EH

[ff] = F, ~[ful] = F AH L, [f] = F

#[gh] = G, [gh] = , #[gn] = N, [gn]# = N, [gn]s = N, [gg] = G, [gue]# = G, #[gu]V = G
[g]et = G, [g]iv = G, [g]ir = G, [g]ift = G, [g]F = JH, [g] = G

#[h]our = , #[h]onest = , #[h]ono = , [h]V = HH, [h] =

[igh] = AY, [i]gn# = AY, [i]gns = AY, ^[i]nd# = AY, [i]ld# = AY, ^[ie]# = AY
^[ie]d# = AY, ^[ie]s# = AY
[i]x = IH, [ier] = IY ER, [ie] = IY, [ir]E = AY ER, [ir] = ER, [ique] = IY K, ~[i]ng = IH
~[i]ve# = IH, ~[i]ce# = IH, ~[i]ty = IH, ~[i]ly = IH, [i]CE = AY, ^[i]V = AY, [i]V = IY
^[i]# = AY, [i]# = IY, [i] = IH

[j] = JH

#[kn] = N, [k] = K

[ll] = L, ~C[le]# = AH L, ~C[les]# = AH L Z, ~C[led]# = AH L D, [l] = L

#[mn] = N, [mn]# = M, [mm] = M, [m] = M

[n]ge# = N, [ng] = NG, [nk] = NG K, [nn] = N, [n] = N

[ough]t = AO, [ough] = OW, [ould] = UH D, y[our] = AO R, [our]C = AO R, ~[our] = ER, [our] = AW ER
~[ous] = AH S, [oup] = UW P, [ou]ble = AH, [ou] = AW, [oor] = AO R, [oo]k = UH, g[oo]d = UH
w[oo]d = UH, [oo] = UW, [oar] = AO R, [oa] = OW, [oe] = OW, [oi] = OY, [oy] = OY
[ow]# = OW, [ow]s# = OW, [ow]ing = OW, [ow]ed = OW, kn[ow] = OW, [ow] = AW
w[or]C = ER, ~[or]# = ER, [orr] = AA R, [or] = AO R, [o]ld = OW, [o]st# = OW, [oh] = OW, [o]# = OW
[o]x = AA, l[o]v = AH, [o]ther = AH, s[o]me = AH, c[o]mE = AH, [o]CE = OW, ~[o]n# = AH, ~[o]m# = AH
[o]ng = AO, [o]ff = AO, [o]CV = OW, [o] = AA

// Where p and h belong to different parts of a word, the lips still close.
#u[p]h = P, she[p]herd = P, ha[p]haz = P, [p]hole = P, [p]hill = P, [p]house = P, [p]head = P
[pph] = F, [ph] = F, #[p]sV = , #[p]nV = , #[p]tV = , recei[p]t = , [pp] = P, [p] = P

[que]# = K, [qu] = K W, [q] = K

[rr] = R, [rh] = R, [r] = R

ou[se]# = S, [sh] = SH, [ssion] = SH AH N, V[sion] = ZH AH N, [sion] = SH AH N, V[sure] = ZH ER, [ss] = S
[st]le = S, [st]en# = S, V[s]V = Z, p[s] = S, t[s] = S, k[s] = S, f[s] = S, u[s]# = S, [s]# = Z
[s] = S

s[tion] = CH AH N
[tion] = SH AH N, ~[ti]a = SH, ~[ti]ou = SH, ~[ture] = CH ER, [tch] = CH, V[th]er = DH, [th] = TH
[tt] = T, [t] = T

[ur]E = UH R, [ur] = ER, [uy] = AY, [ue] = UW, [ui] = UW, p[u]ll = UH, f[u]ll = UH, p[u]sh = UH
#[u]n = AH, #[u]p = AH, #[u]CV = Y UW, m[u]CV = Y UW, p[u]CV = Y UW, c[u]CV = Y UW, h[u]CV = Y UW
[u]CV = UW, [u]# = UW, [u] = AH

[v] = V

#[wr] = R, [wh]ol = HH, [wh] = W, [w] = W

#[x] = Z, [x] = K S

#[y]V = Y, ^[y]# = AY, [y]# = IY, ^[y]V = AY, [y]CE = AY, #ps[y] = AY, [y]V = IY, [y] = IH

[zz] = Z, [z] = Z
