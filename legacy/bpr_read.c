/* The old mask reader. It trusts a slot to fit its amplifier, so one that's too large masks the
 * pixels next door.
 */
#include <string.h>
#include "bpr.h"

static long get16(const unsigned char *at) { return (long)at[0] << 8 | at[1]; }

static const char *load_table(const unsigned char *bytes, struct bpr_table *table) {
  table->used = bytes[0];
  if (table->used > BPR_SLOTS) return "too many rectangles";
  for (int i = 0; i < table->used; i++) {
    const unsigned char *at = bytes + 1 + i * BPR_SLOT_SIZE;
    bpr_rect slot = {get16(at), get16(at + 2), get16(at + 4), get16(at + 6)};
    if (slot.x0 > slot.x1 || slot.y0 > slot.y1) return "backward rectangle";
    table->slots[i] = slot;
  }
  return NULL;
}

const char *bpr_load(const bpr_camera *camera, const unsigned char *file, size_t size,
                     bpr_mask *mask) {
  if (size < BPR_HEADER_SIZE || memcmp(file, BPR_MAGIC, BPR_MAGIC_SIZE)) return "not a BPR file";
  if (file[BPR_MAGIC_SIZE] != camera->amp_count) return "wrong number of amplifiers";
  if (size != BPR_FILE_SIZE(camera->amp_count)) return "wrong size";

  mask->camera = *camera;
  for (int i = 0; i < camera->amp_count; i++) {
    const char *problem = load_table(file + BPR_HEADER_SIZE + i * BPR_TABLE_SIZE, &mask->tables[i]);
    if (problem) return problem;
  }
  return NULL;
}

static bpr_rect to_sensor(const bpr_amp *amp, bpr_rect slot) {
  bpr_rect area = amp->area, rect;
  rect.x0 = amp->from_right ? area.x1 - slot.x1 : area.x0 + slot.x0;
  rect.x1 = amp->from_right ? area.x1 - slot.x0 : area.x0 + slot.x1;
  rect.y0 = amp->from_top ? area.y1 - slot.y1 : area.y0 + slot.y0;
  rect.y1 = amp->from_top ? area.y1 - slot.y0 : area.y0 + slot.y1;
  return rect;
}

void bpr_mask_window(const bpr_mask *mask, bpr_rect window, unsigned char *pixels) {
  size_t width = (size_t)(window.x1 - window.x0 + 1);
  memset(pixels, 0, width * (size_t)(window.y1 - window.y0 + 1));
  for (int amp = 0; amp < mask->camera.amp_count; amp++) {
    for (int i = 0; i < mask->tables[amp].used; i++) {
      bpr_rect rect = to_sensor(&mask->camera.amps[amp], mask->tables[amp].slots[i]);
      if (!bpr_clip(&rect, window)) continue;
      for (long y = rect.y0; y <= rect.y1; y++) {
        unsigned char *row = pixels + (size_t)(y - window.y0) * width;
        memset(row + (rect.x0 - window.x0), 1, (size_t)(rect.x1 - rect.x0 + 1));
      }
    }
  }
}
