# A name, and then the languages that they speak. Thai is th.
malee   th en km
niran   th en
thida   th my
saw     ksw en    # No Thai, so Saw works in relays.
