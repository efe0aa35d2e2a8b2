# A clock that's a second fast from 09:00 to 10:00. In the hour before, cork's own is 250 ms slow.
alder oslo eeeb0a48.00000000 eeeb0a48.04000000 eeeb0a48.04000000 eeeb0a48.08000000
alder lima eeeb0ef8.00000000 eeeb0ef8.04000000 eeeb0ef8.04000000 eeeb0ef8.08000000
alder cork eeeb13a8.00000000 eeeb13a8.04000000 eeeb13a8.04000000 eeeb13a8.08000000
alder oslo eeeb1858.00000000 eeeb1858.04000000 eeeb1858.04000000 eeeb1858.08000000
alder lima eeeb1d08.00000000 eeeb1d08.04000000 eeeb1d08.04000000 eeeb1d08.08000000
alder cork eeeb21b8.00000000 eeeb21b8.44000000 eeeb21b8.44000000 eeeb21b8.08000000
alder oslo eeeb2668.00000000 eeeb2669.04000000 eeeb2669.04000000 eeeb2668.08000000
alder lima eeeb2b18.00000000 eeeb2b19.04000000 eeeb2b19.04000000 eeeb2b18.08000000
alder cork eeeb2fc8.00000000 eeeb2fc9.04000000 eeeb2fc9.04000000 eeeb2fc8.08000000
alder oslo eeeb3478.00000000 eeeb3478.04000000 eeeb3478.04000000 eeeb3478.08000000
alder lima eeeb3928.00000000 eeeb3928.04000000 eeeb3928.04000000 eeeb3928.08000000
alder cork eeeb3dd8.00000000 eeeb3dd8.04000000 eeeb3dd8.04000000 eeeb3dd8.08000000
