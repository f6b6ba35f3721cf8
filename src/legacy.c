// The C side of legacy.stet. It only converts between Stet's types and those of legacy/.
// files: legacy
// cc: -Ilegacy legacy/bpr_write.c
#include "bpr.h"
#include "stet.h"

static bpr_rect to_old_rect(Rect rect) {
  return (bpr_rect){.x0 = rect.left, .x1 = rect.right, .y0 = rect.bottom, .y1 = rect.top};
}

// A Camera's type keeps it to BPR_MAX_AMPS amplifiers.
static bpr_camera to_old_camera(Camera camera) {
  bpr_camera old = {.amp_count = (int)camera.amplifiers.size};
  for (int i = 0; i < old.amp_count; i++) {
    Amplifier amplifier = camera.amplifiers.data[i];
    Corner corner = amplifier.corner;
    old.amps[i] = (bpr_amp){
      .area = to_old_rect(amplifier.area),
      .from_right = corner == Corner_lower_right || corner == Corner_upper_right,
      .from_top = corner == Corner_upper_left || corner == Corner_upper_right,
    };
  }
  return old;
}

static Bytes legacy_write(Camera camera, RectList bad) {
  bpr_camera old_camera = to_old_camera(camera);
  bpr_rect *defects = stet_allocate(bad.size * sizeof *defects);
  for (size_t i = 0; i < bad.size; i++) defects[i] = to_old_rect(bad.data[i]);

  size_t size = BPR_FILE_SIZE(old_camera.amp_count);
  unsigned char *file = stet_allocate(size);
  bpr_write(&old_camera, defects, bad.size, file);
  return (Bytes){file, size};
}
