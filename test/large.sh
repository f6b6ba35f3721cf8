#!/bin/sh
# Runs both commands at a real camera's size and at the format's limits, where the best is known.
# Each scene is a function, and the end of the file runs each one in an empty folder.
set -e

# Checks that both commands report this many rectangles and sacrificed pixels. A third argument is
# an option for them.
expect_totals() {
  "$PROGRAM" write camera defects --out guider.bpr ${3:-} > written
  "$PROGRAM" compare camera defects ${3:-} > compared
  tail -qn 1 written compared | tr -s ' ' > totals
  printf 'total %s %s\ntotal new %s 0 %s 0\n' "$1" "$2" "$1" "$2" | diff - totals
}

# Runs these awk statements. In them, below(n) draws the same random numbers with any awk.
generate() {
  awk "function below(n) { seed = seed * 16807 % 2147483647; return seed % n }
    BEGIN { seed = 1; $1 }"
}

# 255 amplifiers that reach the last coordinate, with 8 bad pixels on each, far apart.
make_most_amplifiers() {
  generate 'for (x = 65281; x <= 65535; x++) {
    print "amplifier A" x, x, "60000-65535 upper-left"
  }' > camera
  generate 'for (i = 0; i < 8; i++) print "bad 65281-65535", 65535 - i * 700' > defects
}

# 16 amplifiers of 512 by 2048, with 200 hot pixels and 12 guide boxes each. A run takes a fraction
# of a second, so the time limits leave room for a busy machine.
make_starry_night() {
  generate 'for (i = 0; i < 16; i++) {
    print "amplifier A" i, i * 512 "-" i * 512 + 511, "0-2047 lower-right"
  }' > camera
  generate 'for (i = 0; i < 16; i++) {
    for (j = 0; j < 200; j++) print "bad", i * 512 + below(512), below(2048)
    for (j = 0; j < 12; j++) {
      x = i * 512 + below(480)
      y = below(2016)
      print "guide g" i "." j, 1 + below(12), x "-" x + 31, y "-" y + 31
    }
  }' > defects
}

# A 4096 by 4096 sensor with 16 amplifiers. Each has 8 columns in which every other pixel is bad,
# with protected strips between them. That's 131,072 bad pixels, and 1,023 good ones a column.
dotted_columns() {
  generate 'for (i = 0; i < 8; i++) {
    x = i * 512 "-" i * 512 + 511
    print "amplifier L" i, x, "0-2047 lower-left"
    print "amplifier U" i, x, "2048-4095 upper-right"
  }' > camera
  generate 'for (x = 10; x < 4096; x += 64) {
    print "protect", x + 20, "0-4095"
    for (y = 0; y < 4096; y += 2) print "bad", x, y
  }' > defects
  expect_totals 128 $((128 * 1023))
}

# Each amplifier gets a ninth bad pixel, which is close to one of the others.
one_join_on_every_amplifier() {
  make_most_amplifiers
  echo 'bad 65281-65535 65533' >> defects
  expect_totals $((255 * 8)) 255
  expect_totals $((255 * 8)) $((255 * (1 + 1 + 7 * 2))) --margin=1
}

# 20,000 hot pixels are merged with and without a box, which takes under a second.
many_hot_pixels() {
  echo 'amplifier A 0-511 0-2047 lower-left' > camera
  generate 'for (j = 0; j < 20000; j++) print "bad", below(512), below(2048)' > defects
  echo 'guide v 1 200-201 200-201' >> defects
  timeout 20 "$PROGRAM" write camera defects --out guider.bpr --need 1 > written
}

many_boxes() {
  make_starry_night
  timeout 10 "$PROGRAM" write camera defects --out guider.bpr --need 16 > written
  timeout 10 "$PROGRAM" compare camera defects > compared
  grep -q dropped written
  [ "$(grep -c '^g' written)" -eq 192 ]
  [ "$(grep -c '^g' compared)" -eq 384 ]

  # The file is the same with the kept boxes as protected areas, and the dropped ones left out.
  awk 'FILENAME == "written" { state[$1] = $3; next }
    $1 == "bad"
    $1 == "guide" && state[$2] == "kept" { print "protect", $4, $5 }' written defects > protected
  "$PROGRAM" write camera protected --out protected.bpr > written
  cmp guider.bpr protected.bpr
}

# The largest margin keeps the same boxes, and they still lose nothing.
largest_margin_among_boxes() {
  make_starry_night
  timeout 10 "$PROGRAM" write camera defects --out guider.bpr > written
  timeout 20 "$PROGRAM" write camera defects --out guider.bpr --margin 65535 > grown
  for report in written grown; do
    awk '/^g/ { print $1, $2, $3, $4, ($3 == "kept" ? $5 : "") }' $report > $report.boxes
  done
  cmp written.boxes grown.boxes
}

# A margin with 20,000 protected pixels in its way, which are listed from the farthest.
# The nearest stops it at row 39,999, so it takes 8 by 40,000 pixels, less the bad one.
margin_among_many_obstacles() {
  echo 'amplifier A 0-7 0-65535 upper-right' > camera
  generate 'print "bad 3 0"; for (y = 59999; y >= 40000; y--) print "protect", y % 8, y' > defects
  expect_totals 1 $((8 * 40000 - 1)) --margin=65535
}

# Every rectangle of 255 amplifiers is cut short, and each gets its warning. A box over the whole
# coordinate space is mostly off the sensor, so it's blind, but it still stops the margins.
warning_for_every_rectangle() {
  make_most_amplifiers
  echo 'guide sky 1 0-65535 0-65535' >> defects
  timeout 20 "$PROGRAM" write camera defects --out guider.bpr --margin 65535 > written 2> warned
  [ "$(wc -l < warned)" -eq $((255 * 8)) ]
  awk '/^A/ && NF == 6 { print "badpix: margin cut short:", $1, $2, $3 }' written | cmp - warned
  [ "$(tail -n 1 written | tr -s ' ')" = "sky 1 blind $((255 * 8)) 0" ]
}

# If a scene fails, its name is the last one that was printed.
run_scene() (
  echo "$1"
  mkdir "$1"
  cd "$1"
  "$1"
)

run_scene dotted_columns
run_scene one_join_on_every_amplifier
run_scene many_hot_pixels
run_scene many_boxes
run_scene largest_margin_among_boxes
run_scene margin_among_many_obstacles
run_scene warning_for_every_rectangle
