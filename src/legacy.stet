// The older C code in legacy/, which legacy.c connects to this port.
import ./camera { Camera }
import ./geometry { Rect }

pub port Legacy {
  // Returns the file that the old writer makes for these bad pixels, given in sensor coordinates.
  write(camera: Camera, bad: [Rect]) readonly -> List<u8>
}
