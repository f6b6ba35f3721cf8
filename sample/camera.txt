# A 1024 by 1024 sensor that's read out from its four corners.
amplifier A 0-511    0-511    lower-left
amplifier B 512-1023 0-511    lower-right
amplifier C 0-511    512-1023 upper-left
amplifier D 512-1023 512-1023 upper-right
