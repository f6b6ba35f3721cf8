// The C side of legacy.stet. It only converts between Stet's types and those of legacy/.
// files: legacy
// cc: -Ilegacy legacy/bpr_write.c legacy/bpr_read.c
#include <stdlib.h>
#include "bpr.h"
#include "stet.h"

static bpr_rect to_old_rect(Rect rect) {
  return (bpr_rect){.x0 = rect.left, .x1 = rect.right, .y0 = rect.bottom, .y1 = rect.top};
}

// A Camera's type keeps it to BPR_MAX_AMPS amplifiers.
static bpr_camera to_old_camera(Camera camera) {
  bpr_camera old = {.amp_count = (int)camera.amplifiers.size};
  for (int i = 0; i < old.amp_count; i++) {
    Amplifier amplifier = camera.amplifiers.data[i];
    Corner corner = amplifier.corner;
    old.amps[i] = (bpr_amp){
      .area = to_old_rect(amplifier.area),
      .from_right = corner == Corner_lower_right || corner == Corner_upper_right,
      .from_top = corner == Corner_upper_left || corner == Corner_upper_right,
    };
  }
  return old;
}

static Bytes legacy_write(Camera camera, RectList bad) {
  bpr_camera old_camera = to_old_camera(camera);
  bpr_rect *defects = stet_allocate(bad.size * sizeof *defects);
  for (size_t i = 0; i < bad.size; i++) defects[i] = to_old_rect(bad.data[i]);

  size_t size = BPR_FILE_SIZE(old_camera.amp_count);
  unsigned char *file = stet_allocate(size);
  bpr_write(&old_camera, defects, bad.size, file);
  return (Bytes){file, size};
}

static StetOutcome legacy_Mask_load(Camera camera, Bytes file, StetOutcome ok(Mask *result)) {
  bpr_camera old_camera = to_old_camera(camera);
  bpr_mask *mask = malloc(sizeof *mask);
  if (!mask) abort();

  const char *problem = bpr_load(&old_camera, file.data, file.size, mask);
  if (!problem) return ok((Mask *)mask);
  free(mask);
  return stet_fail("%s", problem);
}

static RectList legacy_Mask_slots(Mask *self, int64_t amplifier) {
  const bpr_mask *mask = (const bpr_mask *)self;
  if (amplifier >= mask->camera.amp_count) abort();

  RectList slots = {0};
  for (int i = 0; i < mask->tables[amplifier].used; i++) {
    bpr_rect slot = mask->tables[amplifier].slots[i];
    stet_push(&slots, {.left = slot.x0, .right = slot.x1, .bottom = slot.y0, .top = slot.y1});
  }
  return slots;
}

static BoolListList legacy_Mask_rows(Mask *self, Rect area) {
  _Static_assert(sizeof(bool) == 1, "the old reader's bytes are used as bools");
  size_t width = area.right - area.left + 1, height = area.top - area.bottom + 1;
  bool *pixels = stet_allocate(width * height);
  bpr_mask_window((const bpr_mask *)self, to_old_rect(area), (unsigned char *)pixels);

  BoolListList rows = {0};
  for (size_t y = 0; y < height; y++) stet_push(&rows, {pixels + y * width, width});
  return rows;
}

static void legacy_free_Mask(Mask *self) { free(self); }
