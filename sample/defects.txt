protect 200-263 200-263  # the guide star's box

bad 700 300-1023         # a blocked column, on two amplifiers
bad 90-93 800-802        # dust

# Hot pixels
bad 12 40
bad 15 44
bad 60 410
bad 64 402
bad 230 231
bad 480 25
bad 471 30
bad 190 220
bad 270 221
bad 350 490
bad 402 300
bad 405 310
