/* Bad pixel rectangle (BPR) files, as the guiding software has always had them.
 *
 *   4 bytes   "BPR1"
 *   1 byte    the number of amplifiers
 *   and then a table for each amplifier, in the camera's order:
 *     1 byte    the number of slots in use
 *     8 slots   each x0, x1, y0, y1 as big-endian 16-bit numbers, or zeros if it's not in use
 *
 * A slot includes its edges, and is in its amplifier's own coordinates: (0, 0) is the corner that
 * the amplifier reads out from, and x and y grow away from that corner.
 */
#ifndef BPR_H
#define BPR_H

#include <stddef.h>

#define BPR_MAGIC "BPR1"
#define BPR_MAGIC_SIZE 4
#define BPR_HEADER_SIZE (BPR_MAGIC_SIZE + 1)
#define BPR_MAX_AMPS 255
#define BPR_SLOTS 8
#define BPR_SLOT_SIZE 8
#define BPR_TABLE_SIZE (1 + BPR_SLOTS * BPR_SLOT_SIZE)
#define BPR_FILE_SIZE(amp_count) (BPR_HEADER_SIZE + (size_t)(amp_count) * BPR_TABLE_SIZE)

typedef struct { long x0, x1, y0, y1; } bpr_rect;

typedef struct {
  bpr_rect area;            /* in sensor coordinates */
  int from_right, from_top; /* which corner it reads out from */
} bpr_amp;

typedef struct {
  int amp_count;
  bpr_amp amps[BPR_MAX_AMPS];
} bpr_camera;

/* Cuts `rect` down to `area`. Returns 0 if nothing is left. */
int bpr_clip(bpr_rect *rect, bpr_rect area);

/* Fills `file`, which has BPR_FILE_SIZE bytes. The defects are in sensor coordinates. */
void bpr_write(const bpr_camera *camera, const bpr_rect *defects, size_t defect_count,
               unsigned char *file);

/* A file that has been loaded. The slots stay in their amplifiers' own coordinates. */
typedef struct {
  bpr_camera camera;
  struct bpr_table { int used; bpr_rect slots[BPR_SLOTS]; } tables[BPR_MAX_AMPS];
} bpr_mask;

/* Returns NULL if it loaded the file, or else what's wrong with it. */
const char *bpr_load(const bpr_camera *camera, const unsigned char *file, size_t size,
                     bpr_mask *mask);

/* Sets a byte of `pixels` to 1 for each masked pixel in this window of the sensor, and to 0 for
 * each of the others. The bottom row comes first.
 */
void bpr_mask_window(const bpr_mask *mask, bpr_rect window, unsigned char *pixels);

#endif
