Offsets are in ms, and up to 100 either way is allowed.

Server    Old average  Old             Agreed offset  In  Out  Of  New        Finding
alder              67  accepted     -7.000 to 10.000   2    1   3  right      confirmed
birch   -715827882665  rejected    -35.000 to 36.000   3    0   3  right      wrongly rejected
cedar             100  accepted   100.649 to 100.900   0    3   3  wrong      wrongly accepted
elm               143  rejected    -23.001 to 22.000   2    0   3  right      wrongly rejected
hazel            -130  rejected  -205.001 to -60.000   0    1   3  undecided  rejected without proof

alder: pune dissents, and places it at 221.999 to 282.000
alder: line 7, from oslo, is set aside: the server held the request for longer than the round trip
birch: line 10, from oslo, straddles the rollover

5 servers: 1 wrongly accepted, 2 wrongly rejected, 0 accepted without proof, 1 rejected without proof, 1 confirmed.
