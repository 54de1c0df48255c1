# Five rafters that look as if they reach the peak, and don't
ball 0 0 0 as hub
strut hub r1+5 r1+5 r1+5 r1+5 as peak
strut hub r2-6 as foot
strut foot r2+5 as knee
strut knee y3+9 to peak
strut foot b2+14
strut knee b2+14
repeat around r5
