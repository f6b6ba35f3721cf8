/* The old writer. It gives out an amplifier's slots in the order that the defects were listed, and
 * stretches the last slot over all that don't fit. It knows nothing of protected areas.
 */
#include <string.h>
#include "bpr.h"

static long lesser(long a, long b) { return a < b ? a : b; }
static long greater(long a, long b) { return a > b ? a : b; }

int bpr_clip(bpr_rect *rect, bpr_rect area) {
  rect->x0 = greater(rect->x0, area.x0);
  rect->x1 = lesser(rect->x1, area.x1);
  rect->y0 = greater(rect->y0, area.y0);
  rect->y1 = lesser(rect->y1, area.y1);
  return rect->x0 <= rect->x1 && rect->y0 <= rect->y1;
}

static void stretch(bpr_rect *rect, bpr_rect over) {
  rect->x0 = lesser(rect->x0, over.x0);
  rect->x1 = greater(rect->x1, over.x1);
  rect->y0 = lesser(rect->y0, over.y0);
  rect->y1 = greater(rect->y1, over.y1);
}

/* A bad column that's listed a pixel at a time, going up, takes only one slot. */
static int continues_column(bpr_rect slot, bpr_rect defect) {
  return defect.x0 == slot.x0 && defect.x1 == slot.x1 && defect.y0 == slot.y1 + 1;
}

static void put16(unsigned char *at, long number) {
  at[0] = (unsigned char)(number >> 8);
  at[1] = (unsigned char)(number & 0xff);
}

static void put_slot(unsigned char *slot, const bpr_amp *amp, bpr_rect rect) {
  bpr_rect area = amp->area;
  put16(slot + 0, amp->from_right ? area.x1 - rect.x1 : rect.x0 - area.x0);
  put16(slot + 2, amp->from_right ? area.x1 - rect.x0 : rect.x1 - area.x0);
  put16(slot + 4, amp->from_top ? area.y1 - rect.y1 : rect.y0 - area.y0);
  put16(slot + 6, amp->from_top ? area.y1 - rect.y0 : rect.y1 - area.y0);
}

static void put_table(unsigned char *table, const bpr_amp *amp, const bpr_rect *defects,
                      size_t defect_count) {
  bpr_rect slots[BPR_SLOTS];
  int used = 0;
  for (size_t i = 0; i < defect_count; i++) {
    bpr_rect defect = defects[i];
    if (!bpr_clip(&defect, amp->area)) continue;
    if (used == BPR_SLOTS || (used > 0 && continues_column(slots[used - 1], defect))) {
      stretch(&slots[used - 1], defect);
    } else {
      slots[used++] = defect;
    }
  }

  table[0] = (unsigned char)used;
  for (int i = 0; i < used; i++) put_slot(table + 1 + i * BPR_SLOT_SIZE, amp, slots[i]);
}

void bpr_write(const bpr_camera *camera, const bpr_rect *defects, size_t defect_count,
               unsigned char *file) {
  memset(file, 0, BPR_FILE_SIZE(camera->amp_count));
  memcpy(file, BPR_MAGIC, BPR_MAGIC_SIZE);
  file[BPR_MAGIC_SIZE] = (unsigned char)camera->amp_count;
  for (int i = 0; i < camera->amp_count; i++) {
    put_table(file + BPR_HEADER_SIZE + i * BPR_TABLE_SIZE, &camera->amps[i], defects, defect_count);
  }
}
