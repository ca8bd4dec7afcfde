# How English letters are said. At each place in a word, the first rule that fits is used.
#
# A rule is `before[letters]after = sounds`, with at most one vowel among its sounds.
# In `before` and `after`, a small letter stands for itself, and:
#   _  is the edge of the word       V  is a vowel letter       C  is a consonant letter
#   F  is e, i or y                  E  is an ending, such as -e, -ed or -ing
#   *  means that a vowel letter comes somewhere further out, and ! that none does

_[a]_ = ah, _[are]_ = aa r, _[a]n_ = ae, _[a]gain = ah, ag[ai]n = eh, s[ai]d = eh
_[a]way = ah, _[a]bo = ah, _[a]lo = ah, _[a]rou = ah, _[a]rri = ah, _[a]hea = ah, _[a]tten = ah
_[a]ny = eh, m[a]ny = eh, h[a]ve = ae, f[a]ther = aa, wh[a]t = ah, _w[a]s_ = ah, w[a]ter = ao
*w[ar]d = er, w[ar] = ao r, w[a]tch = aa, w[a]n = aa, w[a]sh = aa, b[a]by = ey, l[a]dy = ey
l[a]zy = ey, [air] = eh r, [ar]e = eh r, [a]rr = eh, [a]rV = eh, [ar] = aa r, [ai] = ey
[ay] = ey, l[augh] = ae f, [augh] = ao, [au] = ao, [aw]C = ao, [aw]_ = ao, [al]k = ao, [al]f = ae, [al]m = aa
![a]ll = ao, _[a]l = ao, *[a]l_ = ah, *C[a]ge_ = ih, [a]nge = ey, [a]ste = ey, [a]tion = ey
![a]ble = ey, [a]CE = ey, [ah] = aa, [a]_ = aa, [a] = ae

[bb] = b, m[b]_ = , [b] = b

s[ch] = k, e[ch]o = k, [ch]r = k, [ch] = ch, [ck] = k, [cc]F = k s, [cc] = k, *[ci]V = sh
s[c]F = , [c]F = s, [c] = k

[dd] = d, [dg] = j, ke[d]_ = t, pe[d]_ = t, she[d]_ = t, che[d]_ = t, sse[d]_ = t, ce[d]_ = t
[d] = d

_th[e]_ = ah, ![e]_ = iy, ![e]' = iy, th[ere] = eh r, wh[ere] = eh r, _w[ere]_ = er, [ere]_ = iy r
_[eye] = ay, _[e]very = eh, _ev[e]ry = , [e]ver = eh, s[e]ven = eh, v[e]ry = eh, [e]rr = eh
z[e]ro = iy, Vy[e]d_ =
*t[e]d_ = ih, *d[e]d_ = ih, *C[e]d_ = , *s[e]s_ = ih, *c[e]s_ = ih, *g[e]s_ = ih, *ch[e]s_ = ih
*sh[e]s_ = ih, *x[e]s_ = ih, *[e]s_ = , *[e]_ = , *[e]' = , *C[e]ly_ = , *C[e]ful = , *C[e]less =
som[e]C = , tim[e]C = , hom[e]C = , _b[e]CV = iy, _r[e]tu = iy, _r[e]v = iy, _r[e]pe = iy
_r[e]m = iy, _r[e]wi = iy, _d[e]pa = iy, _d[e]lay = iy, p[eo]p = iy, [eau] = y uw
h[ear]t = aa r, [ear]n = er, [ear]th = er, _[ear]ly = er, h[ear]d = er, b[ear] = eh r
[ear] = iy r, [eer] = iy r, [eir] = eh r, [er] = er, [ee] = iy, h[ea]d = eh, r[ea]dy = eh
[ea]ther = eh, [ea]v = iy, gr[ea]t = ey, br[ea]k = ey, [ea] = iy, [eigh] = ey, [ei] = iy
k[ey] = iy, ![ey] = ey, [ey] = iy, f[ew] = y uw, [ew] = uw, ![e]Ce_ = iy, *[e]n_ = ah, [e] = eh

_o[f]_ = v, [ff] = f, [f] = f

_[gh] = g, [gh] = , [gg] = g, [gu]V = g, [g]n_ = , [g]et = g, [g]iv = g, [g]ir = g, [g]if = g
be[g]in = g, [g]F = j, [g] = g

[h]our = , [h]V = h, _[h] = h, [h] =

_[i]_ = ay, _[i]' = ay, _h[i]_ = ay, [igh] = ay, ch[i]ldr = ih, _w[i]nd = ih, [i]nd_ = ay
[i]nds_ = ay, [i]ld = ay, [i]gn = ay, l[i]ve = ih, g[i]v = ih, r[i]ver = ih, t[i]ny = ay
f[i]nal = ay, rr[i]val = ay, fr[ie]nd = eh, ![ie]_ = ay, ![ie]s_ = ay, ![ie]d_ = ay, qu[i]et = ay
[i]er = iy, [ie] = iy, [ir]e = ay r, [ir] = er, [i]CE = ay, ![i]V = ay, [i]V = iy, [i]_ = iy
[i] = ih

[j] = j

_[k]n = , [k] = k

*C[le]_ = ah l, *C[le]s_ = ah l, wou[l]d = , cou[l]d = , hou[l]d = , [ll] = l, [l] = l

[mm] = m, [m] = m

[nn] = n, [n]ge = n, [ng] = ng, [n]k = ng, [n] = n

_t[o]_ = uw, _d[o]_ = uw, wh[o]_ = uw, _tw[o] = uw, _int[o]_ = uw, _t[o]day = uw, _t[o]get = uw
_t[o]n = uw, _t[o]mo = uw, _d[oe]s = ah, _d[o]ing = uw, _g[o]ing = ow, sh[oe] = uw, [o]n't = ow
_[o]f_ = ah, fr[o]m = ah, _[o]nce = w ah, _[o]ne_ = w ah, ry[o]ne = w ah, me[o]ne = w ah
_n[o]where = ow, w[o]nder = ah
_[o]nly = ow, d[o]ne = ah, g[o]ne = ao, c[o]mE = ah, s[o]me = ah, l[o]v = ah, b[o]ve = ah
m[o]v = uw, l[o]se_ = uw, [o]ther = ah, m[o]n = ah, _s[o]n_ = ah, w[or]C = er, *[or]_ = er
[oor] = ao r, [oar] = ao r, [o]rr = aa, [or] = ao r, [oo]k = uh, g[oo]d = uh, w[oo]d = uh
f[oo]t = uh, [oo] = uw, [oa] = ow, [oe] = ow, [oi] = oy, [oy] = oy, [oh] = ow
y[our] = ao r, f[our] = ao r, [our] = aw r, y[ou]ng = ah, y[ou] = uw, thr[ough] = uw
[ough]t = ao, en[ough] = ah f, [ough] = ow, [ou]ld = uh, [ou]ble = ah, t[ou]ch = ah, *[ou]s_ = ah
[ou] = aw, _n[ow]_ = aw, _h[ow] = aw, c[ow] = aw, w[ow] = aw, d[ow]n = aw, t[ow]n = aw
br[ow]n = aw, [ow]er = aw, [ow]d = aw, [ow] = ow, [o]ld = ow, r[o]ll = ow, m[o]st = ow
b[o]th = ow, _[o]pen = ow, [o]CE = ow, [o]_ = ow, [o]tion = ow, *[o]n_ = ah, *[o]ns_ = ah
[o]ng = ao, [o]ff = ao, [o] = aa

[ph] = f, [pp] = p, [p] = p

[qu] = k w, [q] = k

[rr] = r, [r] = r

[sh] = sh, [ssi]on = sh, V[si]on = zh, [si]on = sh, [ss] = s, _[s]ure = sh, thi[s]_ = s
_ye[s]_ = s, u[s]_ = s, ca[s]e = s, ou[s]e = s, V[s]V = z, p[s]_ = s, t[s]_ = s, k[s]_ = s
f[s]_ = s, pe[s]_ = s, te[s]_ = s, ke[s]_ = s, t'[s]_ = s, *[s]_ = z, [s] = s

_[th]e = dh, _[th]is = dh, _[th]at = dh, _[th]an_ = dh, _[th]ose = dh, _[th]ough_ = dh
V[th]er = dh, wi[th] = dh, [th] = th, [tch] = ch, *[ti]on = sh, *[t]ure = ch, s[t]en_ =
[tt] = t, [t] = t

p[u]t_ = uh, p[u]ll = uh, f[u]l = uh, p[u]sh = uh, b[uy] = ay, b[u]sy = ih, [ur] = er, [ue] = uw
[ui] = uw, _[u]CE = y uw, m[u]sic = y uw, c[u]CE = y uw, [u]CE = uw, [u]_ = uw, [u] = ah

[v] = v

_[wh]o = h, [wh] = w, _[w]r = , _t[w]o = , [w] = w

_[x] = z, [x] = k s

_[y]V = y, b[ye] = ay, ![y]_ = ay, ![y]ing = ay, [y]_ = iy, r[y]V = iy, [y]V = y, [y]CE = ay
r[y]C = iy, n[y]C = iy, [y] = ih

[zz] = z, [z] = z

['] =
