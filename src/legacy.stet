// The older C code in legacy/, which legacy.c connects to this port.
import glue
import ./camera { Camera }
import ./geometry { Rect }

// A file that the old reader has loaded.
pub foreign type Mask

pub port Legacy {
  // Returns the file that the old writer makes for these bad pixels, given in sensor coordinates.
  write(camera: Camera, bad: [Rect]) readonly -> List<u8>

  Mask.load(camera: Camera, file: [u8]) -> Mask fails glue.LibraryError

  // Returns the rectangles of the amplifier at this position, in its own coordinates.
  Mask.slots(self, amplifier: Size) readonly -> List<Rect>

  // Says which pixels are masked in this area of the sensor, with the bottom row first.
  Mask.rows(self, area: Rect) readonly -> List<List<Bool>>
    guarded claim result.size == area.height()
}
