// Each line has a character, and then the corners that the crayon visits, as x,y in tenths of a
// capital's height. The crayon is lifted at each bar. Where a stem meets a crossbar it has a corner,
// so that a detour comes back there and the letter holds together. B and D overhang their stems,
// since with an elbow they would otherwise pass for 8 and O.
//
// A run may begin with the name of a hold, which keeps its houses closer. hold.stet says how close,
// and why.
//
// A straight line with corners along it gets several small elbows in place of a big one. The stem
// of a 1 is also right of its middle, so that it bends away from the flag. A J has no top bar,
// which would make a 3 of it. A plus is large, so that its arms reach past each other's elbows.

A 0,10 3,0 6,10 | slender 6.2,7 0,7
B 1.6,0 1.6,5 1.6,10 | 0,10 5.5,10 7.4,7.5 5,5 1.6,5 | 5,5 6.9,2.3 5,0 0,0
C 6,1.5 4.5,0 2,0 0,2.5 0,7.5 2,10 4.5,10 6,8.5
D 1.6,0 1.6,5 1.6,10 | 0,10 4.8,10 7.4,7.2 7.4,2.8 4.8,0 0,0
E 5.5,0 0,0 0,5 0,10 5.5,10 | 0,5 4.5,5
F 5.5,0 0,0 0,5 0,10 | 0,5 4.5,5
G 6,1.5 4.5,0 2,0 0,2.5 0,7.5 2,10 6,10 6.3,6 3.2,6
H 0,0 0,5 0,10 | slender 0,5 6,5 | 6,0 6,5 6,10
I 5.6,0 0,0 | slender 2.8,0 2.8,10 | 0,10 5.6,10
J delicate 5.6,0 5.6,2.7 5.6,5.3 5.6,8 4,10 1.5,10 0,7
K 0,0 0,5 0,10 | 5.5,0 0,5 5.8,10
L 0,0 0,10 5.5,10
M 0,10 0,0 4,5.5 8,0 8,10
N 0,0 0,10 | 0,0 6.5,10 6.5,0
O 4.5,0 2,0 0,2.5 0,7.5 2,10 4.5,10 6.5,7.5 6.5,2.5 4.5,0
P 0,0 0,5.5 0,10 | 0,5.5 4,5.5 6,2.7 4,0 0,0
Q 4.5,0 2,0 0,2.5 0,7.5 2,10 4.5,10 6.5,7.5 6.5,2.5 4.5,0 | 3.5,7 7.3,11
R 0,0 0,5.3 0,10 | 0,0 4,0 6,2.6 4,5.3 0,5.3 | 2,5.3 6,10
S 5.8,1.3 4.3,0 1.8,0 0,2 0.8,4.2 5.2,5.8 6,8 4.2,10 1.6,10 0,8.6
T 0,0 7,0 | slender 3.5,0 3.5,10
U 0,0 0,8 2,10 4,10 6,8 6,0
V 0,0 3.3,10 6.6,0
W 0,0 2,10 4.7,4 7.4,10 9.4,0
X 0,0 6.5,10 | 6.5,0 0,10
Y delicate 0,0 3.3,5 6.6,0 | delicate 3.3,5 3.3,7.5 3.3,10
Z 0,0 6,0 0,10 6,10

0 3.5,0 1.5,0 0,2 0,8 1.5,10 3.5,10 5,8 5,2 3.5,0
1 delicate 0,3.4 4.3,0 4.3,2.5 4.3,5 4.3,7.5 4.3,10 | delicate 0.7,10 4.3,10 8.4,10
2 0,2 1.7,0 4,0 5.6,2.8 0,10 5.8,10
3 0,0 5.3,0 2,4.3 5.6,6 4.6,9.5 1.8,10 0,8.7
4 4.8,0 0,7 6.8,7 | 4.8,0 4.8,7 4.8,10
5 5.3,0 0.4,0 0.2,4.4 3.8,4.2 5.7,7 3.8,10 0,9.6
6 4.6,0 2,0.6 0,4.6 0,8 2,10 4,10 5.7,7.5 4,5 0,5.6
7 0,0 6,0 2,10
8 2.8,0 0.3,2.3 5.7,7.4 2.8,10 0,7.4 5.3,2.3 2.8,0
9 5.6,4.6 1.7,5 0,2.5 1.7,0 5.4,0.3 5.6,4.6 5,10

. 0,10 0.5,9.3 1,10 0,10
, 1.2,9.2 0,11.8
: 0,4.5 0.5,3.8 1,4.5 0,4.5 | 0,10 0.5,9.3 1,10 0,10
; 0.4,4.5 0.9,3.8 1.4,4.5 0.4,4.5 | 1.2,9.2 0,11.8
! 0.5,0 0.5,6.5 | 0,10 0.5,9.3 1,10 0,10
? 0,1.8 1.6,0 3.8,0 5.3,2.4 2.6,5 2.6,7 | 2.1,10 2.6,9.3 3.1,10 2.1,10
' 0.6,0 0,3
" 0.4,0 0,3 | 3,0 2.6,3
- 0,6 4,6
+ delicate 0,5.4 2.3,5.4 4.6,5.4 6.9,5.4 9.2,5.4 | delicate 4.6,0.8 4.6,3.1 4.6,5.4 4.6,7.7 4.6,10
= 0,4 5,4 | 0,7 5,7
/ 4.6,0 0,10
( 2,-0.5 0,2.5 0,7.5 2,10.5
) 0,-0.5 2,2.5 2,7.5 0,10.5
< 5,2 0,5.5 5,9
> 0,2 5,5.5 0,9
& 7,10 1,2.3 2.9,0 4.8,2.2 0,7.2 2.3,10 4,10 7,6
# 2.5,1 1.5,9 | 5.5,1 4.5,9 | 0,6.5 6.7,6.5 | 7,3.5 0.3,3.5
@ 5.8,3.5 3.5,3.5 2.5,6.8 5.8,6.8 5.8,3.5 | 5.8,6.8 8.5,6.5 8,2 4.5,0.5 1,2 0,7 2.7,10 6.5,10

a 4.2,4.6 2,3.9 0,6 0.2,9.2 2,10 4.1,8 | 4.2,4 4.4,10
b 0,0 0,10 | 0,6 2.2,4 4.3,5.4 4.2,8.6 2,10 0,9.2
c 4,4.8 2,3.9 0,5.7 0,8.5 2,10 4,9.2
d 4.2,4.8 2,4 0,6 0.2,9.2 2,10 4.2,8.2 | 4.3,0 4.4,10
e 0.1,7.1 4.2,6.6 | 4.2,6.6 3.5,4.3 1.4,4 0,6 0.2,8.8 2,10 4.1,9.3
f 4,0.6 2.6,0 1.4,1.4 1.3,10 | 0,4.4 3.5,4.3
g 4.2,4.7 2,3.9 0,5.8 0.2,8.8 2,9.7 4.2,8 | 4.3,4 4.3,11.6 2.5,13.2 0.4,12.4
h 0,0 0,10 | 0,6.4 2.2,4 4,4.8 4.2,10
i 0.2,4.3 0.2,10 | 0.1,1.5 0.3,1.8
j 2,4.3 2,12 1,13.2 0,12.6 | 1.9,1.5 2.1,1.8
k 0,0 0,10 | 3.7,4 0,7.2 4,10
l 0,0 0,9 1,10
m 0,4 0,10 | 0,6 1.8,4 3.2,4.8 3.3,10 | 3.3,6 5,4 6.5,4.8 6.6,10
n 0,4 0,10 | 0,6.4 2.2,4 4,4.8 4.2,10
o 2.6,4 1,4.3 0,6 0.1,8.7 2.1,10.1 4.2,8.7 4.3,5.6 2.6,4
p 0,4 0,13.2 | 0,6 2.2,4 4.3,5.4 4.2,8.6 2,10 0,9.2
q 4.2,4.7 2,3.9 0,6 0.2,9.2 2,10 4.2,8.2 | 4.3,4 4.3,13.2
r 0,4 0,10 | 0,6.6 1.8,4.1 3.4,4.4
s 3.7,4.6 1.9,3.9 0.2,4.9 0.6,6.5 3.3,7.4 3.8,9 2,10.1 0,9.3
t 1.3,1.2 1.3,9 2.2,10 3.4,9.5 | 0,4.3 3.4,4.2
u 0,4 0.1,9 1.8,10 4.1,7.8 | 4.1,4 4.3,10
v 0,4 2.2,10 4.4,4
w 0,4 1.6,10 3.3,5.4 5,10 6.6,4
x 0,4 4.2,10 | 4.2,4 0,10
y 0,4 2.3,9.8 | 4.4,4 1.6,12.4 0.3,13.1
z 0,4.1 4,4.1 0,10 4.2,10
