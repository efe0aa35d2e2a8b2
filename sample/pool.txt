# server, monitor, then: monitor sent, server received, server sent, monitor received

# A good clock. One monitor's own clock is 250 ms out, and one exchange is impossible.
alder  oslo eeeb0000.00000000 eeeb0000.028f5c28 eeeb0000.0292a305 eeeb0000.045d6388
alder  lima eeeb0001.00000000 eeeb0001.0b020c49 eeeb0001.0b055326 eeeb0001.143c9eec
alder  pune eeeb0002.00000000 eeeb0002.483126e9 eeeb0002.48346dc5 eeeb0002.0f5f6fd2
alder  oslo eeeb0003.00000000 eeeb0003.028f5c28 eeeb0003.0a3d70a3 eeeb0003.049ba5e3

# A good clock, asked as the counter rolls over in February 2036.
birch  oslo ffffffff.feb851eb 00000000.020c49ba 00000000.020f9096 00000000.049eecbf
birch  lima ffffffec.00000000 ffffffec.09374bc6 ffffffec.093a92a3 ffffffec.12305532
birch  pune 00000014.00000000 00000014.0d916872 00000014.0d94af4f 00000014.19de69ad

# 100.8 ms fast, which the old module truncates to 100.
cedar  oslo eeeb000a.00000000 eeeb000a.19d49518 eeeb000a.19d7dbf4 eeeb000a.0010624d
cedar  lima eeeb000b.00000000 eeeb000b.19d5e4a3 eeeb000b.19d92b7f eeeb000b.0014f8b5
cedar  pune eeeb000c.00000000 eeeb000c.19d49518 eeeb000c.19d7dbf4 eeeb000c.0016f006

# A good clock, but the way to it from one monitor is congested.
elm    oslo eeeb0014.00000000 eeeb0014.01cac083 eeeb0014.01ce075f eeeb0014.0521ff2e
elm    lima eeeb0015.00000000 eeeb0015.e5a1cac0 eeeb0015.e5a5119c eeeb0015.eb886594
elm    pune eeeb0016.00000000 eeeb0016.05a1cac0 eeeb0016.05a5119c eeeb0016.0d532617

# 130 ms slow, and too far away for most monitors to be sure.
hazel  oslo eeeb001e.00000000 eeeb001d.e28f5c28 eeeb001d.e292a305 eeeb001e.076fd21f
hazel  lima eeeb001f.00000000 eeeb001e.f5c28f5c eeeb001e.f5c5d638 eeeb001f.2cd013a9
hazel  pune eeeb0020.00000000 eeeb001f.f0a3d70a eeeb001f.f0a71de6 eeeb0020.2521ff2e
