expect nearest(0.25) == 0.25
expect nearest(-0.5) == 0.0 and nearest(1.5) == 1.0
expect nearest(F32.infinity()) == 1.0 and nearest(F32.nan()) == 0.0
