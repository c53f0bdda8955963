// What the readers and writers of a clip's sections have in common.

import cursor { Cursor }
import vectors { vec3 }
import ../geometry { Offset }

// The bytes don't follow the format. `Clip.from_bytes` reports it as `Damaged.malformed`.
pub data Malformed {}

// An offset is its x, y and z, as little-endian F32s.
pub inline fn write_offset(offset: Offset, edit out: List<u8>) {
  out.put_le32(offset.x.bits())
  out.put_le32(offset.y.bits())
  out.put_le32(offset.z.bits())
}

// The offset may not be finite. That's tested when the clip is put together.
pub inline fn read_offset(edit input: Cursor) -> Offset {
  x = F32.from_bits(input.le32())
  y = F32.from_bits(input.le32())
  z = F32.from_bits(input.le32())
  vec3(x, y, z)
}
